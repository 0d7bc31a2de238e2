// Two bills, side by side.
import fields
import ../rules/parcel { BoxSize }
import ../rules/shipment { Shipment }

pub data Row { item: Text, yours: Text, postmasters: Text }
pub Row is fields.Fields

pub fn rows(yours: Shipment, postmasters: Shipment) -> List<Row> {
  both = [yours, postmasters]
  used = BoxSize.all.filter(size => both.any(it => count_boxes(it, size) > 0))
  boxes =
    used.map(size => row("{size.label}, ${size.postage}", both, it => "× {count_boxes(it, size)}"))
  boxes + [
    row("Postage", both, it => "${it.bill().postage}"),
    row("Joints, ${yours.plan.house.joint_price}", both, it => "× {it.bill().broken_joints}"),
    row("Mortar", both, it => "${it.bill().mortar}"),
    row("Total", both, it => "${it.bill().total}"),
  ]
}

fn row(item: Str, both: [Shipment], figure: fn(Shipment) -> Text) -> Row {
  Row { item, yours: figure(both[0]), postmasters: figure(both[1]) }
}

fn count_boxes(shipment: Shipment, size: BoxSize) -> Int {
  shipment.plan.parcels.count(parcel => parcel.size == size)
}

pub fn verdict(yours: Int, postmasters: Int) -> Text {
  if yours < postmasters { return "You beat the postmaster by ${postmasters - yours}!" }
  if yours > postmasters {
    return "The postmaster does it for ${yours - postmasters} less."
  }

  "A dead heat with the postmaster."
}

expect verdict(100, 129) == "You beat the postmaster by $29!"
expect verdict(130, 129) == "The postmaster does it for $1 less."
expect verdict(129, 129) == "A dead heat with the postmaster."

// How a quote stands against the score to beat.
pub fn standing(quote: Int, to_beat: Int) -> Text {
  if quote < to_beat { return "${to_beat - quote} under the score to beat" }
  if quote > to_beat { return "${quote - to_beat} over the score to beat" }
  "level with the score to beat"
}

expect standing(118, 129) == "$11 under the score to beat"
expect standing(130, 129) == "$1 over the score to beat"
expect standing(129, 129) == "level with the score to beat"
