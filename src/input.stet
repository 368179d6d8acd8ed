// Reads the CSV files. A file with any row that can't be trusted is refused as a whole.
import csv
import time { Date, TimeOfDay }
import unicode
import ./movements { Movement, TimedReading }
import ./racks { Content, Reading }
import ./warehouse {
  Kilograms, Limits, Load, Millimeters, PalletId, Place, Record, Side, Slot, SlotId,
}

pub data BadInput { message: Text }

// What a scan has in place of a pallet's label when the slot is empty.
const empty_word = "EMPTY"

const example_time = "2027-01-06 09:30:00"

// Spreadsheets and scanners leave no-break spaces and invisible marks around what they write.
fn visible_part(text: Str) -> Str {
  unicode.trim_where(text, char => char.is_space() or unicode.is_default_ignorable(char))
}

spec fn is_printable(label: Str) -> Bool { label.chars.all(char => not char.is_unsafe_to_print()) }

// The visible part of a cell. It's printed as it is, so it can't hold anything that a terminal
// would act on.
type Cell { text: Text }
  claim is_printable(@text)

Cell is Shown {
  fn text(self) -> Text { @text }
}

Cell is FromText {
  misfit = "can't have control characters"

  fn read(raw: Str) -> Cell? {
    text = visible_part(raw)
    if text.chars.any(char => char.is_unsafe_to_print()) { none } else { Cell { text } }
  }
}

type Label = Cell where not it.text.is_empty(), "can't be blank"

data SlotRow {
  slot: Label,
  aisle: Label,
  side: Label,
  bay: u32,
  level: u32,
  max_height_mm: Millimeters,
  max_weight_kg: Kilograms,
}

data RecordRow { pallet: Label, slot: Cell, height_mm: Millimeters?, weight_kg: Kilograms? }
data ScanRow { slot: Label, pallet: Cell }
data TimedScanRow { slot: Label, pallet: Cell, time: Cell }
data MovementRow { time: Cell, pallet: Label, from: Cell, to: Cell }

SlotRow is csv.Csv
RecordRow is csv.Csv
ScanRow is csv.Csv
TimedScanRow is csv.Csv
MovementRow is csv.Csv

// Passes each row to `handle`, and adds the row's line number to any failure.
fn each_row<Row: csv.Csv + Owned>(text: Str, handle: fn(Row) fails BadInput) {
  {
    var reader = csv.named_reader(text, ',')
    reader.rename_columns(name => visible_part(name).lower_ascii())
    for column in csv.column_names<Row>() {
      if not reader.names.has(column) { fail BadInput { message: "there's no {column} column" } }
    }

    while reader.next() {
      if reader.row.all(cell => visible_part(cell).is_empty()) { continue }
      row = reader.decode<Row>(csv.RecordOptions { trim_cells: true })
      handle(row) catch e { fail BadInput { message: "line {reader.line}: {e.message}" } }
    }
  } catch e {
    fail match e {
      csv.ParseError(bad) => BadInput { message: "line {bad.line}: {bad.kind.message()}" }
      csv.RecordError(bad) => BadInput { message: "line {bad.line}: {bad.column} {bad.message}" }
      BadInput(bad) => bad
    }
  }
}

fn parse_side(text: Str) -> Side {
  match text.lower_ascii() {
    "l" | "left" => :left
    "r" | "right" => :right
    else => fail BadInput { message: "side must be L or R" }
  }
}

fn listed_slot(label: Str, slots: Map<SlotId, Slot>) -> SlotId {
  slot = SlotId(label)
  if not slots.has(slot) {
    fail BadInput { message: "slot {slot} isn't in the slots file" }
  }

  slot
}

// Where a cell of the records or of the log says that a pallet is.
type Whereabouts = blank | slot(SlotId) | outside(SlotId)

fn parse_whereabouts(label: Str, slots: Map<SlotId, Slot>, outside: Set<SlotId>) -> Whereabouts {
  if label.is_empty() { return :blank }
  place = SlotId(label)
  if outside.has(place) { :outside(place) } else { :slot(listed_slot(label, slots)) }
}

fn Whereabouts.in_racks(take self) -> SlotId? {
  if take self is :slot(slot) { slot } else { none }
}

fn parse_pallet(label: Str) -> PalletId {
  if label.equals_no_case_ascii(empty_word) {
    fail BadInput { message: "a pallet can't be called {empty_word}, which marks an empty slot" }
  }

  PalletId(label)
}

pub fn read_slots(text: Str) -> Map<SlotId, Slot> {
  claim if succeeds {
    every slot, _ in result { is_printable(Str(slot)) }
  }

  var slots = Map<SlotId, Slot>(), aisles = Map<Text, Size>(), names = Map<Place, SlotId>()
  each_row<SlotRow>(text, row => {
    slot = SlotId(row.slot.text)
    if slots.has(slot) { fail BadInput { message: "slot {slot} is listed twice" } }

    aisle = aisles.get_or_insert(row.aisle.text, aisles.size)
    place = Place { aisle, side: parse_side(row.side.text), bay: row.bay, level: row.level }
    if names.put(place, slot) is some(other) {
      fail BadInput { message: "slots {other} and {slot} have the same aisle, side, bay and level" }
    }

    limits = Limits { height: row.max_height_mm, weight: row.max_weight_kg }
    slots[slot] = Slot { place, limits }
  })

  slots
}

// Reads the names of the places that are outside the racks, such as the dock.
pub fn read_outside(names: [Text], slots: Map<SlotId, Slot>) -> Set<SlotId> {
  claim if succeeds {
    every place in result { is_printable(Str(place)) and not slots.has(place) }
  }

  var outside = Set<SlotId>()
  for name in names {
    cell = Cell.read(name) else fail BadInput { message: "--outside can't have control characters" }
    if cell.text.is_empty() { fail BadInput { message: "--outside can't be blank" } }

    place = SlotId(cell.text)
    if slots.has(place) {
      fail BadInput { message: "--outside {place} is in the slots file" }
    }

    outside.add(place)
  }

  outside
}

// Keeps the largest measure that any of a pallet's rows gives, since that's the safe one. Stock
// systems write 0 for a measure that was never taken, so that doesn't count as one.
fn add_measures(edit load: Load, row: RecordRow) {
  claim (load.height else 0) == max((old load).height else 0, row.height_mm else 0)
  claim (load.weight else 0) == max((old load).weight else 0, row.weight_kg else 0)
  claim if load.height == 0 { (old load).height == 0 }
  claim if load.weight == 0 { (old load).weight == 0 }

  if row.height_mm is some(height) and height > (load.height else 0) { load.height = height }
  if row.weight_kg is some(weight) and weight > (load.weight else 0) { load.weight = weight }
}

pub fn read_records(
  text: Str,
  slots: Map<SlotId, Slot>,
  outside: Set<SlotId> = Set(),
) -> Map<PalletId, Record> {
  claim if succeeds {
    every pallet, record in result {
      is_printable(Str(pallet)) and every slot in record.booked { is_printable(Str(slot)) }
    }
  }

  // A mistyped place never passes for one that's outside the racks.
  claim if succeeds {
    every _, record in result {
      every place in record.booked { slots.has(place) or outside.has(place) }
    }
  }

  var records = Map<PalletId, Record>()
  each_row<RecordRow>(text, row => {
    blank = Record { load: Load { height: none, weight: none }, booked: [] }
    edit record = records.get_or_insert(parse_pallet(row.pallet.text), blank)
    add_measures(edit record.load, row)
    if parse_whereabouts(row.slot.text, slots, outside) is :slot(place) | :outside(place) {
      record.booked.push(place)
    }
  })

  for _, edit record in records {
    if record.booked.size > 1 { record.booked = Set.of(record.booked).keys() }
  }

  records
}

spec fn is_printable_reading(reading: Reading) -> Bool {
  is_printable(Str(reading.0))
    and if reading.1 is :pallet(pallet) { is_printable(Str(pallet)) } else { true }
}

// A row with no pallet is a line of the count sheet that nobody filled in, so it's not a reading.
fn parse_reading(slot_label: Str, pallet_label: Str, slots: Map<SlotId, Slot>) -> Reading? {
  slot = listed_slot(slot_label, slots)
  if pallet_label.is_empty() { none } else { (slot, parse_content(pallet_label)) }
}

fn parse_content(label: Str) -> Content {
  if label.equals_no_case_ascii(empty_word) { :empty } else { :pallet(PalletId(label)) }
}

// A scan that has failed mustn't pass for one of racks that are in order, so it needs a reading.
fn all_readings<Row: csv.Csv + Owned, T: Owned>(
  text: Str,
  reading_in: fn(Row) -> T? fails BadInput,
) -> List<T> {
  var scan = List<T>()
  each_row<Row>(text, row => {
    if reading_in(row) is some(reading) { scan.push(reading) }
  })

  if scan.is_empty() { fail BadInput { message: "there are no readings" } }
  scan
}

pub fn read_scan(text: Str, slots: Map<SlotId, Slot>) -> List<Reading> {
  claim if succeeds {
    every reading in result { is_printable_reading(reading) and slots.has(reading.0) }
  }

  claim if succeeds { not result.is_empty() }

  all_readings<ScanRow, Reading>(text, row => parse_reading(row.slot.text, row.pallet.text, slots))
}

// Reads the scan as `read_scan` does, but each reading needs a time. Other rows may leave it blank.
pub fn read_timed_scan(text: Str, slots: Map<SlotId, Slot>) -> List<TimedReading> {
  claim if succeeds {
    every reading in result {
      is_printable_reading((reading.slot, reading.content)) and slots.has(reading.slot)
    }
  }

  claim if succeeds { not result.is_empty() }

  all_readings<TimedScanRow, TimedReading>(text, row => {
    reading = parse_reading(row.slot.text, row.pallet.text, slots)
    if reading is none and row.time.text.is_empty() { return none }
    taken_at = parse_time(row.time.text)
    (slot, content) = try take reading
    TimedReading { time: taken_at, slot, content }
  })
}

// Returns the movements in the order of the file.
pub fn read_movements(
  text: Str,
  slots: Map<SlotId, Slot>,
  outside: Set<SlotId> = Set(),
) -> List<Movement> {
  claim if succeeds {
    every movement in result {
      is_printable(Str(movement.pallet))
        and (if movement.from is some(slot) { is_printable(Str(slot)) })
        and (if movement.to is some(slot) { is_printable(Str(slot)) })
    }
  }

  var log = List<Movement>()
  each_row<MovementRow>(text, row => {
    log.push(Movement {
      time: parse_time(row.time.text),
      pallet: parse_pallet(row.pallet.text),
      from: parse_whereabouts(row.from.text, slots, outside).in_racks(),
      to: parse_whereabouts(row.to.text, slots, outside).in_racks(),
    })
  })

  log
}

// All times are on one clock, so it does no harm to take that for UTC.
fn parse_time(text: Str) -> Moment {
  if text.size == example_time.size
      and Date.parse(text.bytes[..10]) is some(date)
      and text.bytes[10] is ' ' | 'T'
      and TimeOfDay.parse(text.bytes[11..]) is some(time_of_day) {
    return date.at(time_of_day)
  }

  fail BadInput { message: "time must be a real date and time, written like {example_time}" }
}
