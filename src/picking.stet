// Picks a slot for one pallet: a home if one will do, and otherwise the nearest that can hold it.
import ./movers { Mover, is_within }
import ./warehouse { Place, Slot, SlotId }

// Changing aisles takes longest, then driving along one, then lifting, then turning around.
type Distance = (Int, Int, Int, Bool)

fn distance(from: Place, to: Place) -> Distance {
  aisles = (to.aisle - from.aisle).abs()
  bays = (Int(to.bay) - Int(from.bay)).abs()
  levels = (Int(to.level) - Int(from.level)).abs()
  (aisles, bays, levels, to.side != from.side)
}

// The rule in NOTES.md: by aisle, then bay, then level, and last by staying on the same side.
spec fn is_nearer(from: Place, one: Place, other: Place) -> Bool {
  if gap(from.aisle, one.aisle) != gap(from.aisle, other.aisle) {
    gap(from.aisle, one.aisle) < gap(from.aisle, other.aisle)
  } else if gap(from.bay, one.bay) != gap(from.bay, other.bay) {
    gap(from.bay, one.bay) < gap(from.bay, other.bay)
  } else if gap(from.level, one.level) != gap(from.level, other.level) {
    gap(from.level, one.level) < gap(from.level, other.level)
  } else {
    one.side == from.side and other.side != from.side
  }
}

spec fn gap(one: Int, other: Int) -> Int { max(one - other, other - one) }

spec fn has_room(free: Map<SlotId, Slot>, id: SlotId, mover: Mover) -> Bool {
  free.get(id) is some(slot)
    and mover.needs.height <= slot.limits.height
    and mover.needs.weight <= slot.limits.weight
}

pub fn free_home(mover: Mover, free: Map<SlotId, Slot>) -> SlotId? {
  mover.homes.first_where(home => {
    free.get(home) is some(slot) and is_within(mover.needs, slot.limits)
  })
}

pub fn best_free(mover: Mover, free: Map<SlotId, Slot>) -> SlotId? {
  // It finds a free slot that can hold the pallet, if there is one.
  claim if result is some(best) {
    has_room(free, best, mover)
  } else {
    every id: SlotId { not has_room(free, id, mover) }
  }

  // That's a recorded slot, or else none of those will do and no other slot is nearer.
  claim if result is some(best) and not mover.homes.has(best) {
    every id, slot in free {
      if has_room(free, id, mover) {
        not mover.homes.has(id) and not is_nearer(mover.place, slot.place, free[best].place)
      }
    }
  }

  free_home(mover, free) else nearest(mover, free, slot => slot, _ => true)
}

// Returns the nearest slot that can hold the pallet, of those that are on offer.
pub fn nearest<T>(
  mover: Mover,
  candidates: Map<SlotId, T>,
  slot_of: fn(T) -> Slot,
  is_offered: fn(T) -> Bool,
) -> SlotId? {
  claim if result is some(id) {
    candidates.get(id) is some(found)
      and is_offered(found)
      and is_within(mover.needs, slot_of(found).limits)
  }

  claim every _, other in candidates {
    if is_offered(other) and is_within(mover.needs, slot_of(other).limits) {
      result is some(id)
        and not is_nearer(mover.place, slot_of(other).place, slot_of(candidates[id]).place)
    }
  }

  var best: (Size, Distance)? = none
  for at in 0..candidates.size {
    invariant if best is some((position, least)) {
      position < at
        and is_offered(candidates.value_at(position))
        and is_within(mover.needs, slot_of(candidates.value_at(position)).limits)
        and least == distance(mover.place, slot_of(candidates.value_at(position)).place)
    }

    invariant every done in 0..at {
      other = candidates.value_at(done)
      if is_offered(other) and is_within(mover.needs, slot_of(other).limits) {
        best is some((position, _))
          and not is_nearer(
            mover.place,
            slot_of(other).place,
            slot_of(candidates.value_at(position)).place,
          )
      }
    }

    // Distance goes first, since it's the quickest way to rule out most slots.
    candidate = candidates.value_at(at)
    slot = slot_of(candidate)
    away = distance(mover.place, slot.place)
    if best is some((_, least)) and least <= away { continue }
    if is_within(mover.needs, slot.limits) and is_offered(candidate) { best = (at, away) }
  }

  candidates.key_at((try best).0)
}
