// Where a chunk is drawn. Unlike a pose, this can be part of the way through a turn.
import math { pi }
import ../rules/pose { Pose }
import ./vector { Vector, vector }

// The rotation is a unit quaternion, whose parts are `cosine` and `axis`. It comes before the
// shift.
pub type Placement { cosine: F64, axis: Vector, shift: Vector }

pub const unmoved = Placement { cosine: 1.0, axis: Vector {}, shift: Vector {} }

pub fn Placement.of(pose: Pose) -> Placement {
  turned = quarters(vector(1.0, 0.0, 0.0), pose.turn.x)
    .then(quarters(vector(0.0, 1.0, 0.0), pose.turn.y))
    .then(quarters(vector(0.0, 0.0, 1.0), pose.turn.z))
  turned.shifted(Vector.of(pose.shift))
}

fn quarters(axis: Vector, count: Int) -> Placement {
  half_angle = F64(count) * pi / 4.0
  Placement { cosine: half_angle.cos(), axis: axis * half_angle.sin(), shift: Vector {} }
}

fn Placement.then(self, next: Placement) -> Placement {
  Placement {
    cosine: next.cosine * @cosine - next.axis.dot(@axis),
    axis: @axis * next.cosine + next.axis * @cosine + next.axis.cross(@axis),
    shift: next.move(@shift),
  }
}

pub fn Placement.shifted(self, by: Vector) -> Placement { Placement { ..self, shift: @shift + by } }

pub fn Placement.rotate(self, direction: Vector) -> Vector {
  twist = @axis.cross(direction) * 2.0
  direction + twist * @cosine + @axis.cross(twist)
}

pub fn Placement.move(self, place: Vector) -> Vector { @rotate(place) + @shift }

// A share of the way to `other`. It turns the short way round, while `pivot` goes in a straight
// line.
pub fn Placement.toward(self, other: Placement, pivot: Vector, share: F64) -> Placement {
  sign = if @cosine * other.cosine + @axis.dot(other.axis) < 0.0 { -1.0 } else { 1.0 }
  cosine = @cosine + (other.cosine * sign - @cosine) * share
  axis = @axis.toward(other.axis * sign, share)
  length = cosine.hypot(axis.length())
  turned = Placement { cosine: cosine / length, axis: axis / length, shift: Vector {} }
  turned.shifted(@move(pivot).toward(other.move(pivot), share) - turned.move(pivot))
}

// How far through a change that runs from `from` to `to` it is at `now`. It starts and ends gently.
pub fn eased(now: F64, from: F64, to: F64) -> F64 {
  share = ((now - from) / (to - from)).clamp(0.0, 1.0)
  share * share * (3.0 - 2.0 * share)
}
