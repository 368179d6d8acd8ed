// The slots, the pallets on record, and the rule for what a slot can hold.

pub type SlotId = distinct Text
pub type PalletId = distinct Text

pub type Millimeters = Int where it >= 0
pub type Thousandths = Decimal(3)
pub type Kilograms = Thousandths where it >= 0

pub type Side = left | right

// Aisles are numbered in the order that the slots file first names them.
pub data Place { aisle: Size, side: Side, bay: u32, level: u32 }

pub data Limits { height: Millimeters, weight: Kilograms }
pub data Slot { place: Place, limits: Limits }

// A measure is none if the records don't give it.
pub data Load { height: Millimeters?, weight: Kilograms? }

// Faulty records may book a pallet in several slots, or in none. A booking may also name a place
// that's outside the racks.
pub data Record { load: Load, booked: List<SlotId> }

pub data Warehouse { slots: Map<SlotId, Slot>, records: Map<PalletId, Record> }

// A damaged slot is closed by giving it a limit of 0. It then holds nothing.
fn Limits.is_closed(self) -> Bool { @height == 0 or @weight == 0 }

// A load that hasn't been measured neither fits nor exceeds the limits of a slot that's open.
pub fn Load.fits(self, limits: Limits) -> Bool {
  claim result == (@height is not none and @weight is not none and not @exceeds(limits))

  not limits.is_closed()
    and @height is some(height)
    and @weight is some(weight)
    and height <= limits.height
    and weight <= limits.weight
}

pub fn Load.exceeds(self, limits: Limits) -> Bool {
  limits.is_closed() or @is_too_tall(limits) or @is_too_heavy(limits)
}

pub fn Load.is_too_tall(self, limits: Limits) -> Bool {
  @height is some(height) and height > limits.height
}

pub fn Load.is_too_heavy(self, limits: Limits) -> Bool {
  @weight is some(weight) and weight > limits.weight
}

// Returns true only if the slot is known to hold the pallet safely.
pub fn Warehouse.can_hold(self, slot: SlotId, pallet: PalletId) -> Bool {
  claim result
    == (@slots.get(slot) is some(rack)
      and rack.limits.height > 0
      and rack.limits.weight > 0
      and @records.get(pallet) is some(record)
      and record.load.height is some(height)
      and height <= rack.limits.height
      and record.load.weight is some(weight)
      and weight <= rack.limits.weight)

  @slots.get(slot) is some(rack)
    and @records.get(pallet) is some(record)
    and record.load.fits(rack.limits)
}

// Returns true only if the pallet is on record, and is known to be too much for the slot.
pub fn Warehouse.is_overloaded(self, slot: SlotId, pallet: PalletId) -> Bool {
  claim result
    == (@slots.get(slot) is some(rack)
      and @records.get(pallet) is some(record)
      and (rack.limits.height == 0
        or rack.limits.weight == 0
        or (record.load.height is some(height) and height > rack.limits.height)
        or (record.load.weight is some(weight) and weight > rack.limits.weight)))

  @slots.get(slot) is some(rack)
    and @records.get(pallet) is some(record)
    and record.load.exceeds(rack.limits)
}

// A place such as the dock is named like a slot, but isn't one of `slots`. It holds any number of
// pallets, and is never scanned.
pub fn Warehouse.is_outside(self, place: SlotId) -> Bool { not @slots.has(place) }

pub fn Warehouse.slot(self, slot: SlotId) -> Slot {
  @slots.get(slot) else panic("a place outside the racks has no position or limits")
}

pub fn Warehouse.place(self, slot: SlotId) -> Place { @slot(slot).place }

pub fn Warehouse.record(self, pallet: PalletId) -> read Record {
  @records.get(pallet) else panic("only pallets that are on record are moved or corrected")
}
