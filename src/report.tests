import ./plan
import ./sketch

// Returns the report's lines, with single spaces between their words.
fn lines(bookings: Str, readings: Str) -> List<Text> {
  warehouse = sketch.warehouse(bookings)
  for_everyone(warehouse, plan.make(warehouse, sketch.scan(readings)))
    .lines()
    .map(line => line.words().list().join(" "))
}

fn has_lines(report: [Text], expected: Str) -> Bool { report.join("\n").contains(expected) }

test "each step of a swap back says why it's needed" {
  expect has_lines(lines("AL10=tall_heavy AL13=a", "AL10=a AL13=tall_heavy"), """
    1. tall_heavy from AL13 to the floor too heavy (900 kg, limit 500 kg) and too tall (1800 mm, limit 1200 mm); set it down for now
    2. a from AL10 to AL13 makes room
    3. tall_heavy from the floor to AL10 was set down earlier
    """)
}

test "a pallet that stays on the floor is told apart from one that waits there" {
  expect lines("AL11=heavy", "AL11=heavy").has(
    "1. heavy from AL11 to the floor too heavy (900 kg, limit 500 kg); no free slot is known to hold it"
  )
}

test "a shift toward the first bay, and lone pallets, are named" {
  expect has_lines(lines("AL10=a AL20=b AL50=c AL70=d", "AL00=a AL10=b AL60=c BL00=d"), """
    Run of 2, one bay back a booked in AL10 found in AL00
    b booked in AL20 found in AL10
    Next bay c booked in AL50 found in AL60
    Elsewhere d booked in AL70 found in BL00
    """)
}

test "a correction names every old booking, or none" {
  expect has_lines(lines("AL10=a AL20=a =b", "AL10=a AL20=b"), """
    a from AL10 and AL20 to AL10
    b from no location to AL20
    """)
}

test "each check says what to do and why" {
  report = lines("AL00=unmeasured AL51=heavy", "AL10=unmeasured AL20=x AL20 AL30=y AL40=y")
  expect has_lines(report, """
    Scan AL00 it loses a booking, but wasn't scanned
    Measure unmeasured it's in AL10, which may not hold it safely
    Rescan AL20 it was read as x and as empty
    Rescan AL30 y was read here and in another slot
    Rescan AL40 y was read here and in another slot
    Scan AL51 heavy is booked here, and is too heavy (900 kg, limit 500 kg)
    """)
  expect report.has("AL00 isn't known to be empty")
}
