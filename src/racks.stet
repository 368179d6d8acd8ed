// What's known to be in the racks.
import ./pairs { undisputed }
import ./warehouse { PalletId, SlotId }

pub type Content = empty | pallet(PalletId)

// One row of a scan.
pub type Reading = (SlotId, Content)

// A slot is left out if it wasn't scanned, or if the scan contradicts itself about the slot or
// about the pallet in it. Nothing is known of such a slot.
pub type Racks {
  pub readonly contents: Map<SlotId, Content>,
  pub readonly standing: Map<PalletId, SlotId>,
}
  claim every pallet, slot in @standing { @contents.get(slot) == :pallet(pallet) }
  claim every slot, content in @contents {
    if content is :pallet(pallet) { @standing.get(pallet) == slot }
  }

pub fn Racks.from_scan(scan: [Reading]) -> Racks {
  // All that's known of a slot was read there, and no other reading of the slot disagrees.
  claim every slot, content in result.contents { scan.has((slot, content)) }
  claim every reading in scan {
    not result.contents.has(reading.0) or result.contents.get(reading.0) == reading.1
  }

  // A pallet that was read in two slots isn't known to be in either.
  claim every reading in scan {
    if reading.1 is :pallet(pallet) and result.standing.get(pallet) is some(slot) {
      slot == reading.0
    }
  }

  only_slot = undisputed(scan.map(((slot, content)) => (content, slot)))
  var contents = Map<SlotId, Content>(), standing = Map<PalletId, SlotId>()
  for slot, content in undisputed(scan) {
    if content is :pallet(pallet) {
      if only_slot.get(content) != slot { continue }
      standing[pallet] = slot
    }

    contents[slot] = content
  }

  Racks { contents, standing }
}

pub fn Racks.is_empty_at(self, slot: SlotId) -> Bool { @contents.get(slot) == :empty }

pub fn Racks.has_found(self, pallet: PalletId) -> Bool { @standing.has(pallet) }
