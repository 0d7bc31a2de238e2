import test_tabs { css, open_tab }
import ../helpers { bill, open_packed }
import ../rules/catalog { Job }

with test_tabs

table Order | job: Job   | title: Str     | town: Str     | owner: Str      | bricks: Int | to_beat: Str {
  first     | :cottage   | "Wren Cottage" | "Nether Wick" | "Mrs. Pell"     | 35          | "$129"
  second    | :toll_gate | "Toll Gate"    | "Longford"    | "Miss Farthing" | 52          | "$248"
  third     | :bakery    | "The Bakery"   | "Much Barley" | "Mr. Crumb"     | 56          | "$194"
  fourth    | :chapel    | "Old Chapel"   | "High Marrow" | "Parson Tansy"  | 66          | "$298"
}

expect Order.all.map(order => order.job) == Job.all

test "each house has its own letter, bricks and score to beat" {
  tab = open_tab("/")
  for order in Order.all.reversed() {
    tab.click(order.title)
    expect tab.has_text(css(".letter"), "Kindly send {order.title} on to {order.town},")
    expect tab.texts(css(".letter cite")) == [order.owner]
    expect tab.texts(css(".postmark b")) == [order.to_beat]
    expect tab.is_visible("0 of {order.bricks} bricks packed") and tab.is_disabled("Mail it")
  }
}

table packed_bill(job: Job) -> List<Text> {
  :cottage   => ["3 boxes", "34 joints at $2", "$89", "$68", "$157"]
  :toll_gate => ["5 boxes", "54 joints at $4", "$120", "$216", "$336"]
  :bakery    => ["5 boxes", "56 joints at $1", "$177", "$56", "$233"]
  :chapel    => ["6 boxes", "73 joints at $2", "$214", "$146", "$360"]
}

test "each house's running bill counts its own boxes, and its joints at its own price" {
  tab = open_packed(:cottage)
  for order in Order.all {
    tab.click(order.title)
    expect tab.texts(css(".receipt dt small")) + bill(tab) == packed_bill(order.job)
    expect tab.is_visible("{order.bricks} of {order.bricks} bricks packed")
  }
}
