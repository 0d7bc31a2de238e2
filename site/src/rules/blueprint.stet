// Reads a house from a drawing of its courses. They stand side by side, from the ground up, each
// seen from above with the front of the house at the bottom:
//
//     aab  rrr
//     cDb  qqq
//
// A rectangle of one letter is one brick, and a dot is air. A capital letter carries on up through
// the courses above it.
import ./brick { Brick, Material, Slope }
import ./house { House, JointPrice }
import ./space { Block, Point, point }

table material_of(letter: u8) -> Material? {
  'a'..='f' => :clay
  's'..='v' => :stone
  'p'..='r' => :tile
  'D'       => :door
  'W'       => :window
  else      => none
}

type Letters = Map<Point, u8>

pub fn read(drawing: Str, joint_price: JointPrice) -> House {
  letters = letters_in(drawing)
  var bricks = List<Brick>()
  for cell in letters.keys().sorted_by(cell => (cell.z, cell.y, cell.x)) {
    if bricks.any(brick => brick.block.has(cell)) { continue }
    material = material_of(letters[cell]) else panic("a blueprint has an unknown letter")
    block = block_from(letters, cell)
    slope = if material == :tile { slope_of(letters, block) } else { Slope {} }
    bricks.push(Brick { id: bricks.size, block, material, slope })
  }

  House.of(bricks, joint_price) else panic("a blueprint's bricks overlap")
}

fn letters_in(drawing: Str) -> Letters {
  var letters = Letters()
  for y, line in drawing.lines().reversed() {
    for z, row in line.words().list() {
      for x, letter in row.bytes {
        if letter != '.' { letters[point(x, y, z)] = letter }
      }
    }
  }

  letters
}

fn block_from(letters: Letters, low: Point) -> Block {
  width = run_length(letters, low, point(1, 0, 0))
  depth = run_length(letters, low, point(0, 1, 0))
  height = if letters[low] is 'A'..='Z' { run_length(letters, low, point(0, 0, 1)) } else { 1 }
  block = Block { low, high: low.plus(point(width, depth, height)) }
  if block.cells().any(cell => letters.get(cell) != letters[low]) {
    panic("a blueprint has a brick that isn't a rectangle")
  }

  block
}

fn run_length(letters: Letters, from: Point, step: Point) -> Int {
  var cell = from, length = 0
  while letters.get(cell) == letters[from] {
    cell = cell.plus(step)
    length += 1
  }

  length
}

fn slope_of(letters: Letters, block: Block) -> Slope {
  Slope {
    front: is_open_edge(letters, block, block.low.y, -1),
    back: is_open_edge(letters, block, block.high.y - 1, 1),
  }
}

// Whether a tile's row at `y` has nothing on top of it, and nothing beyond it.
fn is_open_edge(letters: Letters, block: Block, y: Int, outward: Int) -> Bool {
  block.cells()
    .filter(cell => cell.y == y)
    .all(
      cell => not letters.has(cell.plus(point(0, 0, 1)))
        and not letters.has(cell.plus(point(0, outward, 0)))
    )
}
