// Builds warehouses for tests from a few words.
import ./movements { Movement, TimedReading }
import ./racks { Move, Racks, Reading, Spot }
import ./warehouse { Limits, Load, PalletId, Place, Record, Slot, SlotId, Warehouse }

// A slot's name gives its aisle, side, bay and level, as in AL20. Level 0 holds any pallet. Level 1
// is too weak for a heavy one, level 2 is too low for a tall one, and level 3 is both.
fn slots() -> Map<SlotId, Slot> {
  var all = Map<SlotId, Slot>()
  for aisle, letter in ["A", "B"] {
    for side in ["L", "R"] {
      for bay in 0..10 {
        for level in 0..4 {
          all[SlotId("{letter}{side}{bay}{level}")] = Slot {
            place: Place {
              aisle,
              side: if side == "L" { :left } else { :right },
              bay: u32(bay),
              level: u32(level),
            },
            limits: Limits {
              height: if level >= 2 { 1200 } else { 2000 },
              weight: if level % 2 == 1 { 500 } else { 1000 },
            },
          }
        }
      }
    }
  }

  all
}

// A pallet is small and light, unless its name says that it's tall, heavy or unmeasured.
fn load(name: Str) -> Load {
  Load {
    height: if name.contains("unmeasured") {
      none
    } else if name.contains("tall") {
      1800
    } else {
      1000
    },
    weight: if name.contains("heavy") { 900 } else { 300 },
  }
}

// Reads bookings such as "AL10=a AL20=heavy =b DOCK=c", where b has no location, and c is outside
// the racks.
pub fn warehouse(bookings: Str) -> Warehouse {
  var records = Map<PalletId, Record>()
  for word in bookings.words() {
    (slot, some(name)) = word.cut('=') else panic("a booking is SLOT=PALLET")
    edit record = records.get_or_insert(PalletId(name), Record { load: load(name), booked: [] })
    if slot != "" { record.booked.push(SlotId(slot)) }
  }

  Warehouse { slots: slots(), records }
}

// Reads a scan such as "AL10=a AL20", where AL20 is empty.
pub fn scan(readings: Str) -> List<Reading> {
  readings.words().map(word => match word.cut('=') {
    (slot, some(name)) => (SlotId(slot), :pallet(PalletId(name)))
    (slot, none) => (SlotId(slot), :empty)
  })
}

pub fn racks(readings: Str) -> Racks { Racks.from_scan(scan(readings)) }

// Reads a scan such as "AL10=a@5 AL20@7", whose times are in seconds.
pub fn timed_scan(readings: Str) -> List<TimedReading> {
  readings.words().map(word => {
    (slot, content) = scan(word.cut('@').0)[0]
    TimedReading { time: time_in(word), slot, content }
  })
}

// Reads movements such as "a:AL10>AL20@5 b:>AL10@7", where b comes from outside the racks.
pub fn log(rows: Str) -> List<Movement> {
  rows.words().map(word => {
    [pallet, from, to, _] =
      word.split_in(ascii_set(":>@")).list() else panic("a movement is PALLET:FROM>TO@TIME")
    Movement {
      time: time_in(word),
      pallet: PalletId(pallet),
      from: if from == "" { none } else { SlotId(from) },
      to: if to == "" { none } else { SlotId(to) },
    }
  })
}

fn time_in(word: Str) -> Moment {
  Moment.from_seconds(word.cut('@').1?.to_int() else panic("it has to end in @SECONDS"))
}

// Writes moves as in "a:AL10>floor b:AL20>AL10".
pub fn moves_text(moves: [Move]) -> Text {
  moves.map(move => "{move.pallet}:{spot_text(move.from)}>{spot_text(move.to)}").join(" ")
}

fn spot_text(spot: Spot) -> Text {
  if spot is :slot(slot) { Text(slot) } else { "floor" }
}
