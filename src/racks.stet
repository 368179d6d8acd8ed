// What's known to be in the racks, and how a driver's move changes that.
import ./pairs { undisputed }
import ./warehouse { PalletId, SlotId }

pub type Content = empty | pallet(PalletId)

// One row of a scan.
pub type Reading = (SlotId, Content)

pub spec fn was_scanned(scan: [Reading], slot: SlotId) -> Bool {
  any reading in scan { reading.0 == slot }
}

// The scan has this reading, and no other that gives the slot or the pallet differently.
pub spec fn shows(scan: [Reading], slot: SlotId, content: Content) -> Bool {
  scan.has((slot, content)) and every other in scan {
    if other.0 == slot { other.1 == content } else { content is :empty or other.1 != content }
  }
}

pub type Spot = slot(SlotId) | floor
pub data Move { pallet: PalletId, from: Spot, to: Spot }

// A slot is left out if it wasn't scanned, or if the scan contradicts itself about the slot or
// about the pallet in it. Nothing is known of such a slot.
pub type Racks {
  pub readonly contents: Map<SlotId, Content>,
  pub readonly standing: Map<PalletId, SlotId>,
  pub readonly on_floor: Set<PalletId> = Set(),
}
  claim every pallet, slot in @standing { @contents.get(slot) == :pallet(pallet) }
  claim every slot, content in @contents {
    if content is :pallet(pallet) { @standing.get(pallet) == slot }
  }
  claim every pallet in @on_floor { not @standing.has(pallet) }

pub fn Racks.from_scan(scan: [Reading]) -> Racks {
  // Every reading that no other contradicts is used, and nothing else is.
  claim every slot: SlotId, content: Content {
    (result.contents.get(slot) == content) == shows(scan, slot, content)
  }

  // This follows from that. Without it, the proof of `plan.make` takes a minute.
  claim every slot, content in result.contents { scan.has((slot, content)) }

  claim result.on_floor.is_empty()

  only_content = undisputed(scan)
  only_slot = undisputed(scan.map(((slot, content)) => (content, slot)))
  var contents = Map<SlotId, Content>(), standing = Map<PalletId, SlotId>()
  for slot, content in only_content {
    invariant every done: SlotId, read_as: Content {
      (contents.get(done) == read_as) == (not _rest.has(done) and shows(scan, done, read_as))
    }

    prove shows(scan, slot, content) == (content is :empty or only_slot.get(content) == slot)
    if content is :pallet(pallet) {
      if only_slot.get(content) != slot { continue }
      standing[pallet] = slot
    }

    contents[slot] = content
  }

  Racks { contents, standing }
}

pub fn Racks.is_empty_at(self, slot: SlotId) -> Bool { @contents.get(slot) == :empty }

pub fn Racks.has_found(self, pallet: PalletId) -> Bool { @spot_of(pallet) is not none }

pub fn Racks.spot_of(self, pallet: PalletId) -> Spot? {
  if @standing.get(pallet) is some(slot) { return :slot(slot) }
  if @on_floor.has(pallet) { :floor } else { none }
}

// Returns false, and changes nothing, if a driver couldn't be sure of making this move.
pub fn Racks.carry_out(edit self, move: Move) -> Bool {
  claim result
    == ((old self).spot_of(move.pallet) == move.from
      and (if move.to is :slot(slot) { (old @contents).get(slot) == :empty } else { true }))
  claim if result { @spot_of(move.pallet) == move.to } else { identical(self, old self) }
  claim every other: PalletId {
    other == move.pallet or @spot_of(other) == (old self).spot_of(other)
  }

  claim if result {
    every slot: SlotId {
      @contents.get(slot)
        == if move.to == :slot(slot) {
          :pallet(move.pallet)
        } else if move.from == :slot(slot) {
          :empty
        } else {
          (old @contents).get(slot)
        }
    }
  }

  // No move tells us anything about a slot that wasn't scanned.
  claim every slot: SlotId { @contents.has(slot) == (old @contents).has(slot) }

  if @spot_of(move.pallet) != move.from { return false }
  if move.to is :slot(slot) and not @is_empty_at(slot) { return false }

  match move.from {
    :slot(slot) => {
      @contents[slot] = :empty
      @standing.swap_remove(move.pallet)
    }
    :floor => @on_floor.swap_remove(move.pallet)
  }

  match move.to {
    :slot(slot) => {
      @contents[slot] = :pallet(move.pallet)
      @standing[move.pallet] = slot
    }
    :floor => @on_floor.add(move.pallet)
  }

  true
}
