// Chooses where to take the pallets that can't stay where they are.
import ./moves { Destinations }
import ./racks { Racks }
import ./warehouse { Limits, PalletId, Place, Slot, SlotId, Warehouse }

// A measured pallet that may be moved. `needs` is the least that a slot has to allow, rounded up to
// the warehouse's sizes of slot, and `homes` are the slots that it's booked in. One that
// `is_safe` where it stands only moves to make room.
data Mover {
  pallet: PalletId,
  from: SlotId,
  place: Place,
  needs: Limits,
  homes: List<SlotId>,
  is_safe: Bool,
}

data Given { slot: Slot, to: Mover }

// The slots that a pallet may be sent to, and who has been given each so far.
type Allocation { free: Map<SlotId, Slot> = Map(), given: Map<SlotId, Given> = Map() }

// A pallet that's too much for its slot goes back to its recorded one if it can, since its record
// then stays as it is. Failing that it goes to the nearest that can hold it, if need be by
// making room. The floor is the last resort.
pub fn choose(warehouse: Warehouse, racks: Racks) -> Destinations {
  var destinations = Destinations(), free = Map<SlotId, Slot>(), movers = List<Mover>()
  sizes = Set.of(warehouse.slots.map((_, slot) => slot.limits)).keys()
  for id, slot in warehouse.slots {
    match racks.contents.get(id) else continue {
      :empty => free[id] = slot
      :pallet(pallet) => if warehouse.is_overloaded(id, pallet) {
        free[id] = slot
        destinations[pallet] = :floor
        if mover_at(id, pallet, warehouse, sizes) is some(mover) { movers.push(mover) }
      }
    }
  }

  var allocation = Allocation { free }, waiting = copy movers
  allocation.place(edit waiting)

  // Only now are safe pallets considered, since each one that moves makes the list longer.
  if not waiting.is_empty() {
    var helpers = allocation.needed_strays(safe_strays(warehouse, racks, sizes), edit waiting)
    loop {
      // Those that have to move after all have a claim to their recorded slots too, so start again.
      left_out = Set.of(waiting.map(mover => mover.pallet))
      placed = movers.filter(mover => not left_out.has(mover.pallet))
      allocation = Allocation.with_helpers(free, placed, helpers)
      if waiting.all(mover => allocation.lost_home(mover) is none) { break }

      // This changes who is left out, and those that now have a slot may need fewer helpers.
      allocation.restore_homes(movers, edit waiting)
      needed = allocation.put_back_spare(helpers)
      if needed.size == helpers.size { break }
      helpers = needed
    }
  }

  for slot, given in allocation.given { destinations[given.to.pallet] = :slot(slot) }

  destinations
}

// Places pallets that there's known to be room for, once the helpers have left their slots.
fn Allocation.with_helpers(
  free: Map<SlotId, Slot>,
  take movers: List<Mover>,
  helpers: [Given],
) -> Allocation {
  var allocation = Allocation { free }, waiting = movers
  for helper in helpers {
    allocation.free[helper.to.from] = helper.slot
    waiting.push(helper.to)
  }

  allocation.place(edit waiting)
  if not waiting.is_empty() { panic("the trial found room for all of these") }
  allocation
}

// Returns the pallets that could be rebooked where they stand, but may give way to one that can't.
// Each comes with the slot that it's in.
fn safe_strays(warehouse: Warehouse, racks: Racks, sizes: [Limits]) -> List<Given> {
  warehouse.slots.filter_map((id, slot) => {
    :pallet(pallet) = try racks.contents.get(id) else return none
    if not warehouse.can_hold(id, pallet) or warehouse.record(pallet).booked.has(id) { return none }
    Given { slot, to: mover_at(id, pallet, warehouse, sizes) else panic("it fits its own slot") }
  })
}

// Returns none if no slot is known to hold the pallet, as when it lacks a measure.
fn mover_at(from: SlotId, pallet: PalletId, warehouse: Warehouse, sizes: [Limits]) -> Mover? {
  record = try warehouse.records.get(pallet)
  measures = Limits { height: try record.load.height, weight: try record.load.weight }
  needs = try rounded_up(measures, sizes)
  is_safe = warehouse.can_hold(from, pallet)
  Mover { pallet, from, place: warehouse.place(from), needs, homes: record.booked, is_safe }
}

// Returns the most that a pallet could measure and still fit the same sizes of slot, or none if it
// fits none. Pallets that fit the same slots then have the same needs, so a search tries only one.
fn rounded_up(measures: Limits, sizes: [Limits]) -> Limits? {
  claim every size in sizes {
    is_within(measures, size) == (result is some(needs) and is_within(needs, size))
  }

  var rounded: Limits? = none
  for size in sizes {
    invariant if rounded is some(needs) { is_within(measures, needs) }

    if not is_within(measures, size) { continue }
    least = rounded else size
    rounded = Limits {
      height: min(least.height, size.height),
      weight: min(least.weight, size.weight),
    }
  }

  rounded
}

fn is_within(needs: Limits, limits: Limits) -> Bool {
  needs.height <= limits.height and needs.weight <= limits.weight
}

// Changing aisles takes longest, then driving along one, then lifting, then turning around.
type Distance = (Int, Int, Int, Bool)

fn distance(from: Place, to: Place) -> Distance {
  aisles = (to.aisle - from.aisle).abs()
  bays = (Int(to.bay) - Int(from.bay)).abs()
  levels = (Int(to.level) - Int(from.level)).abs()
  (aisles, bays, levels, to.side != from.side)
}

// The rule in NOTES.md: by aisle, then bay, then level, and last by staying on the same side.
spec fn is_nearer(from: Place, one: Place, other: Place) -> Bool {
  if gap(from.aisle, one.aisle) != gap(from.aisle, other.aisle) {
    gap(from.aisle, one.aisle) < gap(from.aisle, other.aisle)
  } else if gap(from.bay, one.bay) != gap(from.bay, other.bay) {
    gap(from.bay, one.bay) < gap(from.bay, other.bay)
  } else if gap(from.level, one.level) != gap(from.level, other.level) {
    gap(from.level, one.level) < gap(from.level, other.level)
  } else {
    one.side == from.side and other.side != from.side
  }
}

spec fn gap(one: Int, other: Int) -> Int { max(one - other, other - one) }

spec fn Allocation.has_free(self, id: SlotId, mover: Mover) -> Bool {
  @free.get(id) is some(slot)
    and mover.needs.height <= slot.limits.height
    and mover.needs.weight <= slot.limits.weight
}

fn Allocation.free_home(self, mover: Mover) -> SlotId? {
  mover.homes.first_where(home => {
    @free.get(home) is some(slot) and is_within(mover.needs, slot.limits)
  })
}

fn Allocation.best_free(self, mover: Mover) -> SlotId? {
  // It finds a free slot that can hold the pallet, if there is one.
  claim if result is some(best) {
    @has_free(best, mover)
  } else {
    every id: SlotId { not @has_free(id, mover) }
  }

  // That's a recorded slot, or else none of those will do and no other slot is nearer.
  claim if result is some(best) and not mover.homes.has(best) {
    every id, slot in @free {
      if @has_free(id, mover) {
        not mover.homes.has(id) and not is_nearer(mover.place, slot.place, @free[best].place)
      }
    }
  }

  @free_home(mover) else nearest(mover, @free, slot => slot, _ => true)
}

// Returns the best slot to take from another pallet, leaving out those that aren't worth trying.
fn Allocation.best_given(self, mover: Mover, tried: Tried) -> SlotId? {
  home = mover.homes.first_where(slot => {
    @given.get(slot) is some(given)
      and is_within(mover.needs, given.slot.limits)
      and not tried.rules_out(given.to)
  })

  home else nearest(mover, @given, given => given.slot, given => not tried.rules_out(given.to))
}

// Returns the nearest slot that can hold the pallet, of those that are on offer.
fn nearest<T>(
  mover: Mover,
  candidates: Map<SlotId, T>,
  slot_of: fn(T) -> Slot,
  is_offered: fn(T) -> Bool,
) -> SlotId? {
  claim if result is some(id) {
    candidates.get(id) is some(found)
      and is_offered(found)
      and is_within(mover.needs, slot_of(found).limits)
  }

  claim every _, other in candidates {
    if is_offered(other) and is_within(mover.needs, slot_of(other).limits) {
      result is some(id)
        and not is_nearer(mover.place, slot_of(other).place, slot_of(candidates[id]).place)
    }
  }

  var best: (Size, Distance)? = none
  for at in 0..candidates.size {
    invariant if best is some((position, least)) {
      position < at
        and is_offered(candidates.value_at(position))
        and is_within(mover.needs, slot_of(candidates.value_at(position)).limits)
        and least == distance(mover.place, slot_of(candidates.value_at(position)).place)
    }

    invariant every done in 0..at {
      other = candidates.value_at(done)
      if is_offered(other) and is_within(mover.needs, slot_of(other).limits) {
        best is some((position, _))
          and not is_nearer(
            mover.place,
            slot_of(other).place,
            slot_of(candidates.value_at(position)).place,
          )
      }
    }

    // Distance goes first, since it's the quickest way to rule out most slots.
    candidate = candidates.value_at(at)
    slot = slot_of(candidate)
    away = distance(mover.place, slot.place)
    if best is some((_, least)) and least <= away { continue }
    if is_within(mover.needs, slot.limits) and is_offered(candidate) { best = (at, away) }
  }

  candidates.key_at((try best).0)
}

// Gives the pallet a slot that's free, or takes one from another pallet.
fn Allocation.give(edit self, slot: SlotId, mover: Mover) {
  if @free.swap_remove(slot) is some(free) {
    @given[slot] = Given { slot: free, to: mover }
  } else {
    @given[slot].to = mover
  }
}

fn Allocation.release(edit self, slot: SlotId) {
  @free[slot] = @given[slot].slot
  @given.swap_remove(slot)
}

fn Allocation.send_home(edit self, mover: Mover) -> Bool {
  home = @free_home(mover) else return false
  @give(home, mover)
  true
}

// Gives out the recorded slots first. Leaves in `waiting` the pallets that there's no room for.
fn Allocation.place(edit self, edit waiting: List<Mover>) {
  waiting.retain(mover => not @send_home(mover))
  @send_all(edit waiting)
}

// Leaves in `waiting` the pallets for which no room can be made.
fn Allocation.send_all(edit self, edit waiting: List<Mover>) {
  // Free slots only get fewer, so what one search fails to place, later ones needn't try.
  var hopeless = Tried {}
  waiting.retain(mover => {
    var tried = copy hopeless
    is_sent = @send(mover, edit tried)
    if not is_sent { hopeless = tried }
    not is_sent
  })
}

// Returns a recorded slot that can hold the pallet, but was given to an overloaded one that isn't
// booked there.
fn Allocation.lost_home(self, mover: Mover) -> SlotId? {
  mover.homes.first_where(home => {
    @given.get(home) is some(given)
      and is_within(mover.needs, given.slot.limits)
      and not given.to.is_safe
      and not given.to.homes.has(home)
  })
}

// Changes which pallets are in `waiting`, but not how many, so that none of them has lost its home.
// `movers` are all of the overloaded pallets, in the order of their turns.
fn Allocation.restore_homes(edit self, movers: [Mover], edit waiting: List<Mover>) {
  // A search that fails reaches every pallet that competes for the same room.
  var rivals = Set<PalletId>(), reached = Tried {}
  for mover in waiting.filter(mover => @lost_home(mover) is not none) {
    if @send(mover, edit reached) { panic("the trial found no room for this one") }
    rivals.add(mover.pallet)
  }

  // These all take their turns again, and this time the slots that were cleared are free.
  contested = @given.filter((_, given) => not given.to.is_safe and reached.rules_out(given.to))
  for slot, given in contested {
    rivals.add(given.to.pallet)
    @release(slot)
  }

  var in_turn = movers.filter(mover => rivals.has(mover.pallet))
  @place(edit in_turn)
  waiting = waiting.filter(mover => not rivals.has(mover.pallet)) + in_turn

  // That misses a home that was still taken as the turns began, and changed hands during them.
  for edit mover in waiting {
    while @lost_home(mover) is some(home) { swap(edit mover, edit @given[home].to) }
  }
}

// Returns strays that make as much room as all of them could, and of which none can be spared. A
// search may displace one that it could have done without, or that a later search makes needless.
// So this makes room in a trial, and then puts back each stray that it can. It leaves in `waiting`
// the pallets that there's still no room for.
fn Allocation.needed_strays(self, strays: [Given], edit waiting: List<Mover>) -> List<Given> {
  var trial = copy self
  for stray in strays { trial.given[stray.to.from] = stray }
  trial.send_all(edit waiting)
  trial.given.retain((slot, given) => slot != given.to.from)
  trial.put_back_spare(strays.filter(stray => trial.given.has(stray.to.from)))
}

// Puts back each of these strays that can be spared, and returns the others.
fn Allocation.put_back_spare(edit self, displaced: [Given]) -> List<Given> {
  // A search that fails has found sizes of slot of which there are none to spare. That stays true.
  var shortages = List<Tried>()
  displaced.filter(stray => {
    if shortages.any(shortage => shortage.is_eased_by(stray)) { return true }
    var tried = Tried {}
    if @put_back(stray.to, edit tried) { return false }
    shortages.push(tried)
    true
  })
}

// Takes the stray and its slot out of the allocation. Returns false, and changes nothing, if no
// other room can be made for the pallet that was given that slot.
fn Allocation.put_back(edit self, stray: Mover, edit tried: Tried) -> Bool {
  [taken] = @given.filter((_, given) => given.to.pallet == stray.pallet).keys()
    else panic("a displaced stray has one slot")
  @release(taken)
  @free.swap_remove(stray.from)
  evicted = @given.swap_remove(stray.from) else return true
  if @send(evicted.to, edit tried) { return true }

  @give(taken, stray)
  @given[stray.from] = evicted
  false
}

// The needs of the pallets that a search has reached. One that needs at least as much as any of
// them fits no slot that they don't, so it can't lead anywhere new.
type Tried { least_needs: List<Limits> = [] }

fn Tried.rules_out(self, mover: Mover) -> Bool {
  @least_needs.any(needs => is_within(needs, mover.needs))
}

// Whether the stray's slot suits one of these pallets, while it could do with one that doesn't.
fn Tried.is_eased_by(self, stray: Given) -> Bool {
  @least_needs.any(needs => is_within(needs, stray.slot.limits)) and not @rules_out(stray.to)
}

fn Tried.add(edit self, mover: Mover) {
  @least_needs.retain(needs => not is_within(mover.needs, needs))
  @least_needs.push(mover.needs)
}

// A pallet that a search has reached. Unless it's the first, it would give up a slot to the pallet
// at an earlier position in the search.
data Link { mover: Mover, gives_up: (SlotId, Size)? }

// Searches breadth first for a chain in which each pallet takes the next one's slot, and the last
// takes a free one. It's usually just the one pallet. Returns false if there's no such chain.
fn Allocation.send(edit self, mover: Mover, edit tried: Tried) -> Bool {
  if tried.rules_out(mover) { return false }
  tried.add(mover)
  var links: List<Link> = [Link { mover, gives_up: none }], end = @best_free(mover), at = 0
  while end is none {
    seeker = links.get(at) else return false
    if @best_given(seeker.mover, tried) is some(slot) {
      holder = @given[slot].to
      tried.add(holder)
      links.push(Link { mover: holder, gives_up: (slot, at) })
      end = @best_free(holder)
    } else {
      at += 1
    }
  }

  var step = end.map(slot => (slot, links.size - 1))
  while step is some((slot, taker)) {
    @give(slot, links[taker].mover)
    step = links[taker].gives_up
  }

  true
}
