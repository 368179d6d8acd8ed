// Chooses where to take the pallets that can't stay where they are.
import ./movers { Mover, is_within, mover_at }
import ./moves { Destinations }
import ./picking
import ./racks { Racks }
import ./warehouse { Limits, PalletId, Slot, SlotId, Warehouse }

data Given { slot: Slot, to: Mover }

// The slots that a pallet may be sent to, and who has been given each so far.
type Allocation { free: Map<SlotId, Slot> = Map(), given: Map<SlotId, Given> = Map() }

// A pallet that's too much for its slot goes back to its recorded one if it can, since its record
// then stays as it is. Failing that it goes to the nearest that can hold it, if need be by
// making room. The floor is the last resort.
pub fn choose(warehouse: Warehouse, racks: Racks) -> Destinations {
  var destinations = Destinations(), free = Map<SlotId, Slot>(), movers = List<Mover>()
  sizes = Set.of(warehouse.slots.map((_, slot) => slot.limits)).keys()
  for id, slot in warehouse.slots {
    match racks.contents.get(id) else continue {
      :empty => free[id] = slot
      :pallet(pallet) => if warehouse.is_overloaded(id, pallet) {
        free[id] = slot
        destinations[pallet] = :floor
        if mover_at(id, pallet, warehouse, sizes) is some(mover) { movers.push(mover) }
      }
    }
  }

  var allocation = Allocation { free }, waiting = copy movers
  allocation.place(edit waiting)

  // Only now are safe pallets considered, since each one that moves makes the list longer.
  if not waiting.is_empty() {
    var helpers = allocation.needed_strays(safe_strays(warehouse, racks, sizes), edit waiting)
    loop {
      // Those that have to move after all have a claim to their recorded slots too, so start again.
      left_out = Set.of(waiting.map(mover => mover.pallet))
      placed = movers.filter(mover => not left_out.has(mover.pallet))
      allocation = Allocation.with_helpers(free, placed, helpers)
      if waiting.all(mover => allocation.lost_home(mover) is none) { break }

      // This changes who is left out, and those that now have a slot may need fewer helpers.
      allocation.restore_homes(movers, edit waiting)
      needed = allocation.put_back_spare(helpers)
      if needed.size == helpers.size { break }
      helpers = needed
    }
  }

  for slot, given in allocation.given { destinations[given.to.pallet] = :slot(slot) }

  destinations
}

// Places pallets that there's known to be room for, once the helpers have left their slots.
fn Allocation.with_helpers(
  free: Map<SlotId, Slot>,
  take movers: List<Mover>,
  helpers: [Given],
) -> Allocation {
  var allocation = Allocation { free }, waiting = movers
  for helper in helpers {
    allocation.free[helper.to.from] = helper.slot
    waiting.push(helper.to)
  }

  allocation.place(edit waiting)
  if not waiting.is_empty() { panic("the trial found room for all of these") }
  allocation
}

// Returns the pallets that could be rebooked where they stand, but may give way to one that can't.
// Each comes with the slot that it's in.
fn safe_strays(warehouse: Warehouse, racks: Racks, sizes: [Limits]) -> List<Given> {
  warehouse.slots.filter_map((id, slot) => {
    :pallet(pallet) = try racks.contents.get(id) else return none
    if not warehouse.can_hold(id, pallet) or warehouse.record(pallet).booked.has(id) { return none }
    Given { slot, to: mover_at(id, pallet, warehouse, sizes) else panic("it fits its own slot") }
  })
}

// Returns the best slot to take from another pallet, leaving out those that aren't worth trying.
fn Allocation.best_given(self, mover: Mover, tried: Tried) -> SlotId? {
  home = mover.homes.first_where(slot => {
    @given.get(slot) is some(given)
      and is_within(mover.needs, given.slot.limits)
      and not tried.rules_out(given.to)
  })

  home
    else picking.nearest(mover, @given, given => given.slot, given => not tried.rules_out(given.to))
}

// Gives the pallet a slot that's free, or takes one from another pallet.
fn Allocation.give(edit self, slot: SlotId, mover: Mover) {
  if @free.swap_remove(slot) is some(free) {
    @given[slot] = Given { slot: free, to: mover }
  } else {
    @given[slot].to = mover
  }
}

fn Allocation.release(edit self, slot: SlotId) {
  @free[slot] = @given[slot].slot
  @given.swap_remove(slot)
}

fn Allocation.send_home(edit self, mover: Mover) -> Bool {
  home = picking.free_home(mover, @free) else return false
  @give(home, mover)
  true
}

// Gives out the recorded slots first. Leaves in `waiting` the pallets that there's no room for.
fn Allocation.place(edit self, edit waiting: List<Mover>) {
  waiting.retain(mover => not @send_home(mover))
  @send_all(edit waiting)
}

// Leaves in `waiting` the pallets for which no room can be made.
fn Allocation.send_all(edit self, edit waiting: List<Mover>) {
  // Free slots only get fewer, so what one search fails to place, later ones needn't try.
  var hopeless = Tried {}
  waiting.retain(mover => {
    var tried = copy hopeless
    is_sent = @send(mover, edit tried)
    if not is_sent { hopeless = tried }
    not is_sent
  })
}

// Returns a recorded slot that can hold the pallet, but was given to an overloaded one that isn't
// booked there.
fn Allocation.lost_home(self, mover: Mover) -> SlotId? {
  mover.homes.first_where(home => {
    @given.get(home) is some(given)
      and is_within(mover.needs, given.slot.limits)
      and not given.to.is_helper
      and not given.to.homes.has(home)
  })
}

// Changes which pallets are in `waiting`, but not how many, so that none of them has lost its home.
// `movers` are all of the overloaded pallets, in the order of their turns.
fn Allocation.restore_homes(edit self, movers: [Mover], edit waiting: List<Mover>) {
  // A search that fails reaches every pallet that competes for the same room.
  var rivals = Set<PalletId>(), reached = Tried {}
  for mover in waiting.filter(mover => @lost_home(mover) is not none) {
    if @send(mover, edit reached) { panic("the trial found no room for this one") }
    rivals.add(mover.pallet)
  }

  // These all take their turns again, and this time the slots that were cleared are free.
  contested = @given.filter((_, given) => not given.to.is_helper and reached.rules_out(given.to))
  for slot, given in contested {
    rivals.add(given.to.pallet)
    @release(slot)
  }

  var in_turn = movers.filter(mover => rivals.has(mover.pallet))
  @place(edit in_turn)
  waiting = waiting.filter(mover => not rivals.has(mover.pallet)) + in_turn

  // That misses a home that was still taken as the turns began, and changed hands during them.
  for edit mover in waiting {
    while @lost_home(mover) is some(home) { swap(edit mover, edit @given[home].to) }
  }
}

// Returns strays that make as much room as all of them could, and of which none can be spared. A
// search may displace one that it could have done without, or that a later search makes needless.
// So this makes room in a trial, and then puts back each stray that it can. It leaves in `waiting`
// the pallets that there's still no room for.
fn Allocation.needed_strays(self, strays: [Given], edit waiting: List<Mover>) -> List<Given> {
  var trial = copy self
  for stray in strays { trial.given[stray.to.from] = stray }
  trial.send_all(edit waiting)
  trial.given.retain((slot, given) => slot != given.to.from)
  trial.put_back_spare(strays.filter(stray => trial.given.has(stray.to.from)))
}

// Puts back each of these strays that can be spared, and returns the others.
fn Allocation.put_back_spare(edit self, displaced: [Given]) -> List<Given> {
  // A search that fails has found sizes of slot of which there are none to spare. That stays true.
  var shortages = List<Tried>()
  displaced.filter(stray => {
    if shortages.any(shortage => shortage.is_eased_by(stray)) { return true }
    var tried = Tried {}
    if @put_back(stray.to, edit tried) { return false }
    shortages.push(tried)
    true
  })
}

// Takes the stray and its slot out of the allocation. Returns false, and changes nothing, if no
// other room can be made for the pallet that was given that slot.
fn Allocation.put_back(edit self, stray: Mover, edit tried: Tried) -> Bool {
  [taken] = @given.filter((_, given) => given.to.pallet == stray.pallet).keys()
    else panic("a displaced stray has one slot")
  @release(taken)
  @free.swap_remove(stray.from)
  evicted = @given.swap_remove(stray.from) else return true
  if @send(evicted.to, edit tried) { return true }

  @give(taken, stray)
  @given[stray.from] = evicted
  false
}

// The needs of the pallets that a search has reached. One that needs at least as much as any of
// them fits no slot that they don't, so it can't lead anywhere new.
type Tried { least_needs: List<Limits> = [] }

fn Tried.rules_out(self, mover: Mover) -> Bool {
  @least_needs.any(needs => is_within(needs, mover.needs))
}

// Whether the stray's slot suits one of these pallets, while it could do with one that doesn't.
fn Tried.is_eased_by(self, stray: Given) -> Bool {
  @least_needs.any(needs => is_within(needs, stray.slot.limits)) and not @rules_out(stray.to)
}

fn Tried.add(edit self, mover: Mover) {
  @least_needs.retain(needs => not is_within(mover.needs, needs))
  @least_needs.push(mover.needs)
}

// A pallet that a search has reached. Unless it's the first, it would give up a slot to the pallet
// at an earlier position in the search.
data Link { mover: Mover, gives_up: (SlotId, Size)? }

// Searches breadth first for a chain in which each pallet takes the next one's slot, and the last
// takes a free one. It's usually just the one pallet. Returns false if there's no such chain.
fn Allocation.send(edit self, mover: Mover, edit tried: Tried) -> Bool {
  if tried.rules_out(mover) { return false }
  tried.add(mover)
  var links: List<Link> = [Link { mover, gives_up: none }]
  var end = picking.best_free(mover, @free)
  var at = 0
  while end is none {
    seeker = links.get(at) else return false
    if @best_given(seeker.mover, tried) is some(slot) {
      holder = @given[slot].to
      tried.add(holder)
      links.push(Link { mover: holder, gives_up: (slot, at) })
      end = picking.best_free(holder, @free)
    } else {
      at += 1
    }
  }

  var step = end.map(slot => (slot, links.size - 1))
  while step is some((slot, taker)) {
    @give(slot, links[taker].mover)
    step = links[taker].gives_up
  }

  true
}
