import ../rules/blueprint
import ../rules/catalog { Job }
import ../rules/space { Point, point }

fn cells_are_neighbors(a: Point, b: Point) -> Bool {
  (a.x - b.x).abs() + (a.y - b.y).abs() + (a.z - b.z).abs() == 1
}

// Checks a shipment cell by cell, without the rules' own tests, and works out its bill afresh.
pub fn audit(shipment: Shipment) -> Int {
  house = shipment.plan.house
  var chunk_of = Map<Int, Int>(), postage = 0
  for parcel in shipment.plan.parcels {
    var taken = Set<Point>(), kilos = 0
    for item in parcel.items {
      for brick in item.chunk.bricks {
        expect house.bricks[brick.id] == brick and not chunk_of.has(brick.id)
        chunk_of[brick.id] = item.chunk.id()
        cells = item.pose.place(brick).cells()
        expect cells.size == brick.block.cells().size
        for cell in cells {
          expect parcel.size.room().has(cell) and not taken.has(cell)
          taken.add(cell)
          kilos += brick.material.kilos_per_cell
        }
      }
    }

    expect kilos <= parcel.size.most_kilos
    postage += parcel.size.postage
  }

  expect chunk_of.size == house.bricks.size
  postage + count_broken(house, chunk_of) * house.joint_price
}

fn count_broken(house: House, chunk_of: Map<Int, Int>) -> Int {
  house.bricks.sum(
    a => house.bricks.count(
      b => a.id < b.id
        and chunk_of[a.id] != chunk_of[b.id]
        and a.block.cells().any(from => b.block.cells().any(to => cells_are_neighbors(from, to)))
    )
  )
}

test "whatever the seed, the packing is legal and its bill is right" {
  shipment = pack(each(Job.all).house(), 3, seed: each(0..10))
  expect audit(shipment) == shipment.bill().total
}

test "a house that fits a packet is mailed whole" {
  expect pack(blueprint.read("aab baa", 5), 30).bill().total == 9
}

test "more rounds find a cheaper packing" {
  house = Job.cottage.house()
  expect pack(house, 30).bill().total < pack(house, 0).bill().total
}
