// What each material looks like.
import ../rules/brick { Brick }
import ./shape { Color, rgb }
import ./vector { Vector }

// A detail that's painted on a face, such as a pane of glass.
pub data Patch { corners: List<Vector>, color: Color }

const slate = rgb(0x61799a)
const glass = rgb(0x8cc4de)
const paint = rgb(0x2f7d62)

pub fn color_of(brick: Brick, normal: Vector) -> Color {
  // No two bricks come out of the kiln quite alike.
  firing = 0.92 + 0.16 * (F64(brick.id) * 0.618).floor_mod(1.0)
  match brick.material {
    :clay => rgb(0xc9603f).lit(firing)
    :stone => rgb(0xb9b2a4).lit(firing)
    :tile if is_pitched(normal) => slate.lit(firing)
    :tile if normal.x != 0.0 => rgb(0xdcb47e).lit(firing)
    :tile => slate.lit(0.8 * firing)
    :door => paint
    :window => rgb(0xfffaf0)
  }
}

fn is_pitched(normal: Vector) -> Bool { normal.z > 0.0 and normal.y != 0.0 }

pub fn patches_on(brick: Brick, corners: [Vector], normal: Vector) -> List<Patch> {
  match brick.material {
    :tile if is_pitched(normal) => shingles(corners, color_of(brick, normal))
    :window if normal.z == 0.0 => quarters(corners, 0.13, 0.035, glass)
    :door if normal.z == 0.0 => quarters(corners, 0.15, 0.06, paint.lit(0.8))
    else => []
  }
}

fn quarters(corners: [Vector], margin: F64, gap: F64, color: Color) -> List<Patch> {
  halves = [(margin, 0.5 - gap), (0.5 + gap, 1.0 - margin)]
  halves.flat_map(u => halves.map(v => part_of(corners, u, v, color)))
}

fn shingles(corners: [Vector], color: Color) -> List<Patch> {
  [0.22, 0.47, 0.72].map(u => part_of(corners, (u, u + 0.04), (0.0, 1.0), color.lit(0.8)))
}

// A part of a rectangle, by shares of its first side, `u`, and of its last, `v`.
fn part_of(corners: [Vector], u: (F64, F64), v: (F64, F64), color: Color) -> Patch {
  (first_side, last_side) = (corners[1] - corners[0], corners[3] - corners[0])
  shares = [(u.0, v.0), (u.1, v.0), (u.1, v.1), (u.0, v.1)]
  Patch { corners: shares.map(((a, b)) => corners[0] + first_side * a + last_side * b), color }
}
