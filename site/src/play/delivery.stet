// The timetable of a delivery. The parcels arrive one by one, and then the mason mends the joints.
import ../rules/bill { broken_joints_of, is_whole }
import ../rules/house { Joint }
import ../rules/parcel { Parcel }
import ../rules/shipment { Shipment }

const longest_parcel_seconds = 3.8
const most_seconds_for_parcels = 24.0
const mending_seconds = 2.4

// The share of a parcel's turn after which it has landed, and its postage is due.
pub const landed = 0.34

pub type Delivery {
  pub readonly shipment: Shipment,
  // These are in the order that they arrive, which puts the lowest parts of the house first.
  pub readonly parcels: List<Parcel>,
  broken: List<Joint>,
}
  claim is_permutation(@parcels, @shipment.plan.parcels)
  claim @broken == @shipment.plan.house.joints.filter(joint => not is_whole(@shipment.plan, joint))

pub fn Delivery.new(shipment: Shipment) -> Delivery {
  claim is_permutation(result.parcels, shipment.plan.parcels)
  claim identical(result.shipment, shipment)

  parcels = shipment.plan.parcels.sorted_by(height_of)
  Delivery { shipment, parcels, broken: broken_joints_of(shipment.plan) }
}

// The mean height of a parcel's bricks in the house, in hundredths of a cell.
fn height_of(parcel: Parcel) -> Int {
  bricks = parcel.items.flat_map(item => item.chunk.bricks)
  100 * bricks.sum(brick => brick.block.low.z) / bricks.size
}

fn Delivery.parcel_seconds(self) -> F64 {
  min(longest_parcel_seconds, most_seconds_for_parcels / F64(@parcels.size))
}

pub fn Delivery.seconds(self) -> F64 { @parcel_seconds() * F64(@parcels.size) + mending_seconds }

pub data Progress {
  // How many parcels have come and gone, and how far through its turn the next one is.
  unpacked: Int,
  share: F64,
  // The mason works up through the bricks. He has mended every joint between those below this id.
  mended_below: Int,
}

pub fn Delivery.progress(self, seconds: F64) -> Progress {
  turns = seconds / @parcel_seconds()
  unpacked = turns.floor().to_int_clamped(0, @parcels.size)
  bricks = @shipment.plan.house.bricks.size
  unmended =
    (F64(bricks) * (@seconds() - seconds) / mending_seconds).ceil().to_int_clamped(0, bricks)
  Progress { unpacked, share: turns - F64(unpacked), mended_below: bricks - unmended }
}

pub fn Delivery.arrived(self, progress: Progress) -> List<Parcel> {
  count = progress.unpacked + if progress.share >= landed { 1 } else { 0 }
  @parcels[..min(count, @parcels.size)]
}

pub fn Delivery.joints_mended(self, progress: Progress) -> Int {
  @broken.count(joint => joint.second < progress.mended_below)
}

pub fn Delivery.paid(self, progress: Progress) -> Int {
  // Nobody is ever charged more than the bill, and when all is done they've paid just that.
  claim 0 <= result <= @shipment.bill().total
  claim if progress.unpacked >= @parcels.size
      and progress.mended_below >= @shipment.plan.house.bricks.size {
    result == @shipment.bill().total
  }

  // So a mason who is past the last brick is past every joint.
  prove every joint in @shipment.plan.house.joints {
    joint.second < @shipment.plan.house.bricks.size
  }

  @arrived(progress).sum(parcel => parcel.size.postage)
    + @joints_mended(progress) * @shipment.plan.house.joint_price
}
