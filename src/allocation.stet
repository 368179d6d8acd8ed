// Shares out slots among pallets. One that fits no free slot may take another's, if that one can go
// elsewhere, and so on down a chain. So as few as possible are left out.
import ./movers { Mover, is_within }
import ./picking
import ./warehouse { Limits, Slot, SlotId }

// A slot that's been handed out.
pub data Given { slot: Slot, to: Mover }

// The slots that are still free, those that have been given, and the pallets that got none.
pub data Allocation {
  free: Map<SlotId, Slot> = Map(),
  given: Map<SlotId, Given> = Map(),
  left_out: List<Mover> = [],
}

// Gives the pallet a slot that's free, or takes one from another pallet.
pub fn Allocation.give(edit self, slot: SlotId, mover: Mover) {
  if @free.swap_remove(slot) is some(free) {
    @given[slot] = Given { slot: free, to: mover }
  } else {
    @given[slot].to = mover
  }
}

pub fn Allocation.release(edit self, slot: SlotId) {
  @free[slot] = @given[slot].slot
  @given.swap_remove(slot)
}

// Gives out the homes first. The other pallets then take their turns.
pub fn Allocation.place(edit self, take movers: List<Mover>) {
  var waiting = movers
  waiting.retain(mover => not @send_home(mover))
  @send_all(waiting)
}

fn Allocation.send_home(edit self, mover: Mover) -> Bool {
  home = picking.free_home(mover, @free) else return false
  @give(home, mover)
  true
}

// Sends each pallet in its turn, and leaves out those for which there's no chain.
pub fn Allocation.send_all(edit self, take movers: List<Mover>) {
  // Free slots only get fewer, so what one search fails to place, later ones needn't try.
  var hopeless = Reached()
  for mover in take movers {
    var reached = copy hopeless
    if not @send(mover, edit reached) {
      hopeless = reached
      @left_out.push(mover)
    }
  }
}

// A pallet that a search has reached. Unless it's the first, it would give up a slot to the pallet
// at an earlier position in the search.
data Link { mover: Mover, gives_up: (SlotId, Size)? }

// Searches breadth first for a chain in which each pallet takes the next one's slot, and the last
// takes a free one. It's usually just the one pallet. Returns false if there's no such chain.
pub fn Allocation.send(edit self, mover: Mover, edit reached: Reached) -> Bool {
  if reached.covers(mover) { return false }
  reached.add(mover)
  var links: List<Link> = [Link { mover, gives_up: none }]
  var end = picking.best_free(mover, @free), at = 0
  while end is none {
    seeker = links.get(at) else return false
    if @best_given(seeker.mover, reached) is some(slot) {
      holder = @given[slot].to
      reached.add(holder)
      links.push(Link { mover: holder, gives_up: (slot, at) })
      end = picking.best_free(holder, @free)
    } else {
      at += 1
    }
  }

  var step = end.map(slot => (slot, links.size - 1))
  while step is some((slot, taker)) {
    @give(slot, links[taker].mover)
    step = links[taker].gives_up
  }

  true
}

// Returns the best slot to take from a pallet that the search doesn't cover yet.
fn Allocation.best_given(self, mover: Mover, reached: Reached) -> SlotId? {
  home = mover.homes.first_where(slot => {
    @given.get(slot) is some(given)
      and is_within(mover.needs, given.slot.limits)
      and not reached.covers(given.to)
  })

  home
    else picking.nearest(mover, @given, given => given.slot, given => not reached.covers(given.to))
}

// Returns all that chains from these pallets could reach, which is who competes with them for room.
pub fn Allocation.reach_of(self, movers: [Mover]) -> Reached {
  var reached = Reached(), has_grown = true
  for mover in movers {
    if not reached.covers(mover) { reached.add(mover) }
  }

  while has_grown {
    has_grown = false
    for _, given in @given {
      if reached.leads_to(given.slot, given.to) {
        reached.add(given.to)
        has_grown = true
      }
    }
  }

  reached
}

// The needs of the pallets that a search has reached.
pub type Reached { least_needs: List<Limits> = [] }

pub fn Reached.new() -> Reached { Reached {} }

// A pallet that needs at least as much as one that was reached fits no slot that it doesn't, so it
// can't lead anywhere new.
pub fn Reached.covers(self, mover: Mover) -> Bool {
  @least_needs.any(needs => is_within(needs, mover.needs))
}

// Whether the search would go further if `holder` had this slot to give up.
pub fn Reached.leads_to(self, slot: Slot, holder: Mover) -> Bool {
  @least_needs.any(needs => is_within(needs, slot.limits)) and not @covers(holder)
}

fn Reached.add(edit self, mover: Mover) {
  @least_needs.retain(needs => not is_within(mover.needs, needs))
  @least_needs.push(mover.needs)
}
