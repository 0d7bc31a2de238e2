// The postmaster's offer to finish a plan, with the moves that he'd make.
import json { Json }
import ./bill { is_whole }
import ./chunk { are_together }
import ./house { Joint }
import ./plan { Destination, Plan, id_names_one_brick, is_cut }
import ./pose { Pose }
import ./shipment { Shipment }

part proofs/quote

// A cut or a packing, just as the player could make it. Neither can take anything back.
pub type Move = cut(List<Int>) | pack(id: Int, destination: Destination, pose: Pose)

pub Move is Json

// A move that the rules refuse leaves the plan as it was.
pub fn after(take plan: Plan, move: Move) -> Plan {
  claim keeps(plan, result)

  match move {
    :cut(ids) => {
      spec before = plan
      plan.break_off(ids)
      prove every joint in before.house.joints {
        is_whole(before, joint) or not is_whole(plan, joint)
      } by {
        cut_mends_nothing(before, ids, plan, joint)
      }
    }
    :pack(id, destination, pose) => _ = plan.pack(id, destination, pose)
  }

  plan
}

pub spec fn followed(plan: Plan, moves: [Move]) -> Plan {
  if moves.is_empty() { plan } else { followed(after(plan, moves[0]), moves[1..]) }
}

// Whether `later` is the same house, with every broken joint still broken, and every packed chunk
// in the same box and the same pose.
pub spec fn keeps(work: Plan, later: Plan) -> Bool {
  later.house == work.house
    and (every joint in work.house.joints { is_whole(work, joint) or not is_whole(later, joint) })
    and work.parcels.size <= later.parcels.size
    and every index, parcel in work.parcels {
      later.parcels[index].size == parcel.size
        and parcel.items.size <= later.parcels[index].items.size
        and every at, item in parcel.items { later.parcels[index].items[at] == item }
    }
}

pub type Quote {
  pub readonly work: Plan,
  pub readonly moves: List<Move>,
  pub readonly packing: Shipment,
}
  claim keeps(@work, @packing.plan)
  claim followed(@work, @moves) == @packing.plan

// Returns none if a move would do nothing, or if the moves leave a chunk on the plot.
pub fn Quote.of(work: Plan, moves: [Move]) -> Quote? {
  claim if result is some(quote) { identical(quote.work, work) and quote.moves == moves }

  var plan = copy work
  for made, move in moves {
    invariant keeps(work, plan) and followed(plan, moves[made..]) == followed(work, moves)

    next = after(plan, move)
    if next == plan { return none }
    plan = next
  }

  Quote { work, moves, packing: try Shipment.of(plan) }
}

pub fn Quote.total(self) -> Int { @packing.bill().total }

// The moves that lead to a packing which keeps this work. They fill one box at a time, and cut each
// chunk free just before it's packed.
pub fn moves_toward(packing: Shipment, take work: Plan) -> List<Move> {
  var moves = List<Move>()
  for index, parcel in packing.plan.parcels {
    for item in parcel.items {
      source = work.loose_chunk_with(item.chunk.id()) else continue
      destination: Destination = if index < work.parcels.size {
        :parcel(index)
      } else {
        :new_box(parcel.size)
      }

      cut: List<Move> = if source == item.chunk { [] } else { [:cut(item.chunk.ids())] }
      for move in cut + [Move.pack(item.chunk.id(), destination, item.pose)] {
        work = after(work, move)
        moves.push(move)
      }
    }
  }

  moves
}
