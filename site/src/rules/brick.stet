import ./space { Block }

pub const most_cells_across = 32

pub table Material | noun: Str   | kilos_per_cell: Int {
  clay             | "brick"     | 2
  stone            | "stone"     | 3
  tile             | "roof tile" | 1
  door             | "door"      | 1
  window           | "window"    | 1
}

// Which edges of a roof tile slope down. A tile fills its whole cells all the same.
pub data Slope { front: Bool = false, back: Bool = false }

// Anything that's laid in mortar counts as a brick, including a door or a roof tile.
pub data Brick { id: Size, block: Block, material: Material, slope: Slope = Slope {} }
  where is_on_plot(block)

fn is_on_plot(block: Block) -> Bool {
  block.low.x >= 0
    and block.low.y >= 0
    and block.low.z >= 0
    and max(block.high.x, max(block.high.y, block.high.z)) <= most_cells_across
}

pub fn Brick.kilos(self) -> Int {
  claim never panics
  spec low = @block.low
  spec high = @block.high
  claim result == (high.x - low.x) * (high.y - low.y) * (high.z - low.z) * @material.kilos_per_cell
  claim result > 0

  spec size = @block.size()
  prove 0 < size.x * size.y <= most_cells_across * most_cells_across
  prove 0 < @block.volume() <= most_cells_across * most_cells_across * most_cells_across

  @block.volume() * @material.kilos_per_cell
}

pub fn Brick.touches(self, other: Brick) -> Bool { @block.touches(other.block) }
