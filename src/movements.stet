// The stock system's log of the pallets that were moved while the racks were being counted.
import ./racks { Content }
import ./warehouse { PalletId, SlotId }

// One row of the log. `from` or `to` is none if it's outside the racks.
pub data Movement { time: Moment, pallet: PalletId, from: SlotId?, to: SlotId? }

pub data TimedReading { time: Moment, slot: SlotId, content: Content }
