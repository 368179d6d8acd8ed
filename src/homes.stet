// Settles which pallets are left out when there isn't room for all, so that none has lost its home.
// A pallet has lost a home that can hold it, if that went to an overloaded one that isn't booked
// there.
import ./allocation { Allocation }
import ./movers { Mover, is_within }
import ./warehouse { SlotId }

pub fn are_any_lost(allocation: Allocation) -> Bool {
  allocation.left_out.any(mover => lost_home(allocation, mover) is not none)
}

fn lost_home(allocation: Allocation, mover: Mover) -> SlotId? {
  mover.homes.first_where(home => {
    allocation.given.get(home) is some(given)
      and is_within(mover.needs, given.slot.limits)
      and not given.to.is_helper
      and not given.to.homes.has(home)
  })
}

// Changes which pallets are left out, but not how many. `overloaded` has all that must move, in
// the order of their turns. The turns say who should get each slot, but a home can change hands
// during them. The rule about homes outranks the turns, so it has the last word.
pub fn restore(edit allocation: Allocation, overloaded: [Mover]) {
  retake_turns(edit allocation, overloaded)
  take_back_homes(edit allocation)
}

// The pallets that have lost a home, and the overloaded ones that compete with them for room, all
// take their turns again. This time, the slots that the helpers cleared are free from the start.
fn retake_turns(edit allocation: Allocation, overloaded: [Mover]) {
  losers = allocation.left_out.filter(mover => lost_home(allocation, mover) is not none)
  reached = allocation.reach_of(losers)
  contested =
    allocation.given.filter((_, given) => not given.to.is_helper and reached.covers(given.to))

  var rivals = Set.of(losers.map(mover => mover.pallet))
  for slot, given in contested {
    rivals.add(given.to.pallet)
    allocation.release(slot)
  }

  allocation.left_out.retain(mover => not rivals.has(mover.pallet))
  allocation.place(overloaded.filter(mover => rivals.has(mover.pallet)))
}

// A pallet that has lost a home changes places with the one that has it, which may have lost a home
// too. This ends, since each exchange puts one more pallet in a home, and takes none out of one.
fn take_back_homes(edit allocation: Allocation) {
  for at in 0..allocation.left_out.size {
    while lost_home(allocation, allocation.left_out[at]) is some(home) {
      swap(edit allocation.left_out[at], edit allocation.given[home].to)
    }
  }
}
