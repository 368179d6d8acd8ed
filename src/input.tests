import random
import unicode
import ./worlds { Kind, outside, random_world }

const slots_header = "slot,aisle,side,bay,level,max_height_mm,max_weight_kg\n"
const records_header = "pallet,slot,height_mm,weight_kg\n"

fn two_slots() -> Map<SlotId, Slot> {
  slots_in("S1,A,L,1,0,1800,1000\nS2,B,right,2,3,1200,512.5\n")
}

// Returns the message with which `attempt` refuses its input.
fn refusal<T: Owned>(attempt: fn() -> T fails BadInput) -> Text {
  _ = attempt() catch e { return e.message }
  "accepted"
}

fn slots_in(rows: Str) -> Map<SlotId, Slot> { read_slots(slots_header + rows) }

fn records(rows: Str) -> Map<PalletId, Record> { read_records(records_header + rows, two_slots()) }

test "a slot has a place and limits" {
  expect two_slots().get("S2") == Slot {
    place: Place { aisle: 1, side: :right, bay: 2, level: 3 },
    limits: Limits { height: 1200, weight: 512.5 },
  }
}

test "a spreadsheet's export is read, whatever its columns' order" {
  text = "\u{feff}Weight_kg, Pallet ,SKU,slot,height_mm\r\n700, P1 ,\"a,b\",S1,1500\r\n,,,,\r\n"
  expect read_records(text, two_slots()) == records("P1,S1,1500,700\n")
}

test "a missing column is refused, even with no rows" {
  expect read_slots("") fails BadInput { message: "there's no slot column" }
  expect read_records("pallet,slot,height_mm\n", two_slots()) fails BadInput {
    message: "there's no weight_kg column",
  }
}

test "a slot that can't be trusted is refused" {
  expect refusal(() => slots_in("S1,A,L,1,0,9,9\nS1,A,L,2,0,9,9\n"))
    == "line 3: slot S1 is listed twice"
  expect refusal(() => slots_in("S1,A,L,1,0,9,9\nS2,A,left,01,0,9,9\n"))
    == "line 3: slots S1 and S2 have the same aisle, side, bay and level"
  expect refusal(() => slots_in("S1,A,up,1,0,9,9\n")) == "line 2: side must be L or R"
  expect refusal(() => slots_in(",A,L,1,0,9,9\n")) == "line 2: slot can't be blank"
  expect refusal(() => slots_in("S1,A,L,1,0,9,\n"))
    == "line 2: max_weight_kg is empty, but must be a number with at most 3 decimal places"
  expect refusal(() => slots_in("S1,A,L,1,0,-9,9\n")) == "line 2: max_height_mm must be at least 0"
  expect refusal(() => slots_in("S1,A,L,1,0,9\n"))
    == "line 2: a row has a different number of cells than the header"
}

test "a side is L, R, left or right, in any case, and nothing else" {
  for (side, expected) in [("l", Side.left), ("LEFT", :left), ("R", :right), ("Right", :right)] {
    expect slots_in("S1,A,{side},1,0,9,9\n")["S1"].place.side == expected
  }

  other = each("a", "b", "0", "1", "le", "lr", "lh", "rh", "rear", "lefts", "odd", "even")
  expect refusal(() => slots_in("S1,A,{other},1,0,9,9\n")) == "line 2: side must be L or R"
}

test "a record that can't be trusted is refused" {
  expect refusal(() => records("P1,S9,1,1\n")) == "line 2: slot S9 isn't in the slots file"
  expect refusal(() => records("empty,S1,1,1\n"))
    == "line 2: a pallet can't be called EMPTY, which marks an empty slot"
  expect refusal(() => records("P\u{1b}1,S1,1,1\n"))
    == "line 2: pallet can't have control characters"
  expect refusal(() => records("P1,S1,1,-1\n")) == "line 2: weight_kg must be at least 0"
  expect refusal(() => records("P1,S1,1,\"1,200\"\n"))
    == "line 2: weight_kg must be a number with at most 3 decimal places"
}

test "a label is refused if it has a character that's unsafe to print" {
  label = "A{each("\u{1b}", "\t", "\u{7f}", "\u{9b}", "\u{2028}", "\u{202e}")}1"
  expect refusal(() => slots_in("{label},A,L,1,0,9,9\n"))
    == "line 2: slot can't have control characters"
  expect refusal(() => slots_in("S1,{label},L,1,0,9,9\n"))
    == "line 2: aisle can't have control characters"
  expect refusal(() => records("P1,{label},1,1\n")) == "line 2: slot can't have control characters"
  expect read_scan("slot,pallet\nS1,{label}\n", two_slots()) fails BadInput {
    message: "line 2: pallet can't have control characters",
  }
}

test "a blank or zero measure is unknown, and a blank slot is no location" {
  expect records(each("P1,,,\n", "P1, ,0,0.0\n")).get("P1")
    == Record { load: Load { height: none, weight: none }, booked: [] }
}

test "a pallet's rows give all of its slots, and its largest measures" {
  expect records("P1,S1,1500,600\nP1,S2,1400,700\nP1,S1,,\n").get("P1")
    == Record { load: Load { height: 1500, weight: 700 }, booked: ["S1", "S2"] }
}

test "a scan's blank cell isn't an empty slot" {
  expect read_scan("slot,pallet\nS1,\nS1, \nS2,Empty\nS1,P1\n", two_slots())
    == [("S2", :empty), ("S1", :pallet("P1"))]
}

test "a scan's cell that only looks blank isn't a pallet" {
  blank = each("\u{a0}", "\u{200b}", "\u{ad}", " \u{3000} ")
  expect read_scan("slot,pallet\nS1,{blank}\nS2,EMPTY\n", two_slots()) == [("S2", :empty)]
}

test "a no-break space doesn't make a second pallet, which would hide a booking and a weight" {
  expect records("P1,S1,1000,100\nP1\u{a0},S2,1000,900\n")
    == records("P1,S1,1000,900\nP1,S2,1000,900\n")
}

test "a scan of a slot that doesn't exist is refused" {
  expect read_scan("slot,pallet\nS9,P1\n", two_slots()) fails BadInput {
    message: "line 2: slot S9 isn't in the slots file",
  }
}

test "aisles are in the order that they're first listed, and not the alphabet's" {
  slots = slots_in("S1,Z,L,1,0,9,9\nS2,A,L,1,0,9,9\nS3,Z,r,1,0,9,9\nS4,M,L,1,0,9,9\n")
  expect slots.map((_, slot) => slot.place.aisle) == [0, 1, 0, 2]
}

test "labels are compared exactly, apart from the spaces around them" {
  expect records("p1,S1,1,1\n P1 ,S2,1,1\nP01,,1,1\n").keys() == ["p1", "P1", "P01"]
  expect refusal(() => records("P1,s1,1,1\n")) == "line 2: slot s1 isn't in the slots file"
}

test "only the word EMPTY makes a slot empty" {
  label = each("EMPTY1", "NOT EMPTY", "EMPT", "0", "-", "none", "NULL")
  expect read_scan("slot,pallet\nS1,{label}\n", two_slots()) == [("S1", :pallet(PalletId(label)))]
}

test "a measure is never rounded, and a column is never chosen from two" {
  expect refusal(() => records("P1,S1,1500.5,1\n")) == "line 2: height_mm must be a whole number"
  expect refusal(() => records("P1,S1,1,500.0004\n"))
    == "line 2: weight_kg must be a number with at most 3 decimal places"
  expect read_scan("slot,pallet,Pallet\nS1,EMPTY,P1\n", two_slots()) fails BadInput {
    message: "line 1: two columns have the same name",
  }
}

test "a scan's row is refused for its slot, even if it has no pallet" {
  expect read_scan("slot,pallet\n\nS9,\n", two_slots()) fails BadInput {
    message: "line 3: slot S9 isn't in the slots file",
  }
}

test "a random warehouse that's written to the three files reads back the same" (seed: u64) {
  world = random_world(each(Kind.all), seed)
  var rng = random.new(seed)
  var slots_file = copy slots_header
  var records_file = copy records_header
  var scan_file = "slot,pallet\n"
  for (id, slot) in world.warehouse.slots.into_list().sorted_by(entry => entry.1.place.aisle) {
    place = slot.place
    slots_file.add(
      "{id},{["Z", "A", "M"][place.aisle]},{place.side.name},{place.bay},{place.level},"
    )
    slots_file.add("{slot.limits.height},{slot.limits.weight}\n")
  }

  // Each measure is in one of the pallet's rows, and the others give less or nothing.
  for pallet, record in world.warehouse.records {
    labels = record.booked.map(slot => "{slot}") + [""]
    (height_row, weight_row) = (rng.below(labels.size), rng.below(labels.size))
    for row, label in labels {
      height = measure_cell(record.load.height.map(mm => "{mm}"), row == height_row, edit rng)
      weight = measure_cell(record.load.weight.map(kg => "{kg}"), row == weight_row, edit rng)
      records_file.add("{pallet},{label},{height},{weight}\n")
    }
  }

  for (slot, content) in world.scan {
    scan_file.add("{slot},{if content is :pallet(pallet) { "{pallet}" } else { "EMPTY" }}\n")
    if rng.below(4) == 0 { scan_file.add("{slot},\n") }
  }

  // An aisle that has no slots gets no number.
  var expected = copy world.warehouse.slots
  aisles = Set.of(expected.map((_, slot) => slot.place.aisle))
  for _, edit slot in expected {
    slot.place.aisle = aisles.count(aisle => aisle < slot.place.aisle)
  }

  slots = read_slots(slots_file)
  expect slots == expected
  expect read_records(records_file, slots, Set.of(outside)) == world.warehouse.records
  expect read_scan(scan_file, slots) == world.scan
}

fn measure_cell(measure: Text?, is_given: Bool, edit rng: random.Rng) -> Text {
  known = measure else return ["", "0"][rng.below(2)]
  if is_given { known } else { ["", "0", "1"][rng.below(3)] }
}

const example_slots: [u8] = embed "../example/slots.csv"
const example_records: [u8] = embed "../example/records.csv"
const example_scan: [u8] = embed "../example/scan.csv"

// Characters that print as a space or as nothing: up to 16 from each of Unicode's ranges of them.
fn unseen_chars() -> List<Char> {
  var chars = List<Char>()
  for property in ["White_Space", "Default_Ignorable_Code_Point"] {
    ranges = unicode.property_ranges(property) else panic("Unicode has it")
    for range in ranges.chunks(2) {
      for code in range[0]..=min(range[1], range[0] + 15) {
        chars.push(Char.of(u32(code)) else panic("it's a character"))
      }
    }
  }

  chars
}

// Puts some of `padding` around each cell that isn't a number, and around the columns' names.
fn padded(file: Str, padding: [Char], edit rng: random.Rng) -> Text {
  var out = csv.Writer.for_programs(',')
  for row in csv.rows(file, ',') {
    for cell in row {
      (before, after) = (rng.sample(padding, rng.below(3)), rng.sample(padding, rng.below(3)))
      if cell.to_float() is not none {
        out.write_cell(cell)
      } else {
        out.write_cell(before.map(c => "{c}").join("") + cell + after.map(c => "{c}").join(""))
      }
    }

    out.end_row()
  }

  out.take_text()
}

test "files that look the same are read the same, whatever can't be seen around their cells" (
  seed: u64,
) {
  var rng = random.new(seed)
  padding = unseen_chars()
  slots_file = example_slots.utf8_lossy()
  records_file = example_records.utf8_lossy() + "P101,,1300,1\nP700,,1,1\n,,,\n"
  scan_file = example_scan.utf8_lossy() + "A-R-4-1,\n"

  slots = read_slots(slots_file)
  expect read_slots(padded(slots_file, padding, edit rng)) == slots
  expect read_records(padded(records_file, padding, edit rng), slots)
    == read_records(records_file, slots)
  expect read_scan(padded(scan_file, padding, edit rng), slots) == read_scan(scan_file, slots)
}

const half_past_nine = Moment.from_seconds(1_799_227_800)
const bad_time = "line 2: time must be a real date and time, written like 2027-01-06 09:30:00"

fn log(rows: Str) -> List<Movement> { read_movements("time,pallet,from,to\n" + rows, two_slots()) }

fn timed_scan(rows: Str) -> List<TimedReading> {
  read_timed_scan("slot,pallet,time\n" + rows, two_slots())
}

test "a movement's ends may be outside the racks, or the same" {
  (from, to) = (each("", "S1"), each("", "S1", "S2"))
  expect log("2027-01-06 09:30:00,P1,{from},{to}\n") == [
    Movement {
      time: half_past_nine,
      pallet: "P1",
      from: if from == "" { none } else { SlotId(from) },
      to: if to == "" { none } else { SlotId(to) },
    },
  ]
}

test "the log is read like the other files" {
  text = "\u{feff}To,Driver, FROM ,pallet,Time\r\n,,,,\r\n"
    + "\u{a0},Al, S1 ,P1\u{200b},\u{200e}2027-01-06T09:30:00 \r\n"
  expect read_movements(text, two_slots()) == log("2027-01-06 09:30:00,P1,S1,\n")
}

test "a movement that can't be trusted is refused" {
  for (cells, message) in [
    ("P1,S9,S1", "slot S9 isn't in the slots file"),
    ("P1,S1,S9", "slot S9 isn't in the slots file"),
    ("\u{a0},S1,S2", "pallet can't be blank"),
    ("Empty,S1,S2", "a pallet can't be called EMPTY, which marks an empty slot"),
    ("P\u{1b}1,S1,S2", "pallet can't have control characters"),
    ("P1,S\u{202e}1,S2", "from can't have control characters"),
    ("P1,S1,S\u{9b}2", "to can't have control characters"),
  ] {
    expect refusal(() => log("2027-01-06 09:30:00,{cells}\n")) == "line 2: {message}"
  }
}

test "a time has to be real, and written in just one way" {
  for written in [
    "morning",
    "2027-01-06",
    "2027-01-06 09:30",
    "2027-01-06 9:30:00",
    "2027-1-6 09:30:00.0",
    "2027-01-06t09:30:00",
    "2027-01-06  9:30:00",
    "2027-01-06T09:30:00Z",
    "2027-01-06 09:30:00.0",
    "2027-01-06 09:30.00",
    "2027/01/06 09:30:00",
    "+027-01-06 09:30:00",
    "2027-01-06 +9:30:00",
    "2027-01-0é09:30:00",
    "2027-02-29 09:30:00",
    "2100-02-29 09:30:00",
    "2027-13-01 09:30:00",
    "2027-01-00 09:30:00",
    "2027-01-06 24:00:00",
    "2027-01-06 09:60:00",
    "2027-06-30 23:59:60",
  ] {
    expect refusal(() => log("{written},P1,S1,S2\n")) == bad_time
    expect refusal(() => timed_scan("S1,P1,{written}\n")) == bad_time
    expect refusal(() => timed_scan("S1,,{written}\n")) == bad_time
  }

  expect refusal(() => log("2028-02-29 00:00:00,P1,,\n9999-12-31T23:59:59,P1,,\n")) == "accepted"
}

test "each reading and movement needs a time, but a row that nobody filled in doesn't" {
  expect timed_scan("S1,,\nS1,,2027-01-06 09:00:00\nS2,empty,2027-01-06 09:30:00\n")
    == [TimedReading { time: half_past_nine, slot: "S2", content: :empty }]
  expect refusal(() => timed_scan("S1,{each("P1", "EMPTY")},\n")) == bad_time
  expect refusal(() => log(",P1,S1,S2\n")) == bad_time
  expect refusal(() => timed_scan("S9,,\n")) == "line 2: slot S9 isn't in the slots file"
  expect read_timed_scan("slot,pallet\n", two_slots()) fails BadInput {
    message: "there's no time column",
  }
}

fn dock_and(name: Text) -> Set<SlotId> { read_outside(["DOCK", name], two_slots()) }

test "names outside the racks are read as labels are, and may be repeated" {
  expect read_outside([" DOCK\t", "\u{a0}DOCK\u{200b}", "dock", "s1", "Lane 1"], two_slots()).keys()
    == ["DOCK", "dock", "s1", "Lane 1"]
}

test "a name outside the racks is refused if it's blank, unsafe to print or a slot's" {
  expect refusal(() => dock_and(each("", " ", "\u{a0}\u{200b}"))) == "--outside can't be blank"
  expect refusal(
    () => dock_and("A{each("\u{1b}", "\t", "\u{7f}", "\u{9b}", "\u{2028}", "\u{202e}")}1")
  ) == "--outside can't have control characters"
  expect refusal(() => dock_and(each("S2", " S2\u{200b}"))) == "--outside S2 is in the slots file"
}

fn dock() -> Set<SlotId> { read_outside(["DOCK"], two_slots()) }

test "the records may name a place outside the racks, if it was given" {
  rows = records_header + "P1,DOCK,1,1\nP1,S1,1,1\nP1, DOCK ,1,1\nP2,DOCK,,\n"
  expect read_records(rows, two_slots(), dock()).map((_, record) => record.booked)
    == [["DOCK", "S1"], ["DOCK"]]
  expect read_records(rows + "P3,dock,1,1\n", two_slots(), dock()) fails BadInput {
    message: "line 6: slot dock isn't in the slots file",
  }
}

test "in the log, a place outside the racks is a blank, if it was given" {
  (from, to) = (each("", "DOCK", "S1"), each("", "DOCK", "S2"))
  row = "2027-01-06 09:30:00,P1,{from},{to}\n"
  rows = "time,pallet,from,to\n{row}"
  expect read_movements(rows, two_slots(), dock()) == log(row.replace("DOCK", ""))

  mistyped = "2027-01-06 09:30:00,P1,{each("dock,DOCK", "DOCK,dock")}\n"
  expect read_movements(rows + mistyped, two_slots(), dock()) fails BadInput {
    message: "line 3: slot dock isn't in the slots file",
  }
}
