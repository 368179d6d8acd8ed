// These tests run the real main on a simulated machine.
import random
import server/scenarios { CommandResult, run_command, start_command }

const example_slots: [u8] = embed "../example/slots.csv"
const example_records: [u8] = embed "../example/records.csv"
const example_scan: [u8] = embed "../example/scan.csv"
const example_report: [u8] = embed "../example/report.txt"

fn with_example(scene: fn()) {
  scenarios.run(main, autostart: false, () => {
    scenarios.write_file("slots", example_slots)
    scenarios.write_file("records", example_records)
    scenarios.write_file("scan", example_scan)
    scene()
  })
}

// Runs the command on the files `slots`, `records` and `scan`. Only `scan` comes with its header,
// since its columns vary. A `log` is passed as `--movements log`. The `other_logs`, each a name and
// its rows, are only written, for `options` to name.
fn run_count(
  slot_rows: Str,
  booked: Str,
  scan: Str,
  options: Str = "",
  log: Str? = none,
  other_logs: [(Str, Str)] = [],
) -> CommandResult {
  var result = CommandResult {}
  scenarios.run(main, autostart: false, () => {
    slot_columns = "slot,aisle,side,bay,level,max_height_mm,max_weight_kg"
    scenarios.write_file("slots", "{slot_columns}\n{slot_rows}\n")
    scenarios.write_file("records", "pallet,slot,height_mm,weight_kg\n{booked}\n")
    scenarios.write_file("scan", "{scan}\n")
    for (name, rows) in other_logs { write_log(name, rows) }
    var command = "slots records scan {options}"
    if log is some(rows) {
      write_log("log", rows)
      command.add(" --movements log")
    }

    result = run_command(command)
  })

  result
}

fn write_log(name: Str, rows: Str) { scenarios.write_file(name, "time,pallet,from,to\n{rows}\n") }

// Returns the rows of slots that stand side by side, from S1 on, and have these weight limits.
fn one_beam(limits: [Int]) -> Text {
  List.filled_by(limits.size, at => "S{at + 1},A,L,{at + 1},1,1900,{limits[at]}").join("\n")
}

test "the example's report" with scenarios {
  with_example(() => {
    expect run_command(each("slots records scan", "slots records scan --show all"))
      == CommandResult { exit_code: 1, stdout: example_report.utf8_lossy() }
  })
}

test "a scan that matches the records exits with 0" with scenarios {
  with_example(() => {
    scenarios.write_file("scan", "slot,pallet\nA-L-1-1,P501\nA-L-4-2,EMPTY\n")
    expect run_command("slots records scan") == CommandResult {
      stdout: "The scan shows what is in 2 of 16 slots.\nTo do: 0 moves, 0 corrections, 0 slots to block, 0 checks.\n",
    }
  })
}

test "drivers and the office can each be shown just their part" with scenarios {
  with_example(() => {
    expect run_command("slots records scan --show drivers").stdout == """
      DRIVERS: make these moves, in this order
        1.  P201  from A-R-1-2  to A-L-2-1  too heavy (950 kg, limit 600 kg)

      """

    office = run_command("slots records scan --show office").stdout
    expect office.contains("OFFICE") and office.contains("CHECK") and not office.contains("DRIVERS")
    expect run_command("slots records scan --show csv").stdout.contains("\nbook,A-L-2-1,P201,1\n")

    scenarios.write_file("scan", "slot,pallet\nA-L-1-1,P501\n")
    expect run_command("slots records scan --show drivers")
      == CommandResult { stdout: "No pallet has to move.\n" }
  })
}

test "bad input is named, and there's no report" with scenarios {
  with_example(() => {
    expect run_command("slots records x")
      == CommandResult { exit_code: 2, stderr: "pallets: x: no such file or folder\n" }
    expect run_command("slots scan records")
      == CommandResult { exit_code: 2, stderr: "pallets: scan: there's no height_mm column\n" }
    expect run_command("slots records").exit_code == 2
  })
}

type InputFile = slots | records | scan

// Changes one byte of one of the files, or cuts the file off there.
test "a damaged file is refused or reported on, and never crashes the command" (
  file: InputFile,
  position: u16,
  new_byte: u8?,
) with scenarios {
  with_example(() => {
    var contents = scenarios.read_file_bytes(file.name) else panic("the example has it")
    at = Int(position) % contents.size
    if new_byte is some(byte) { contents[at] = byte } else { contents.truncate(at) }
    scenarios.write_file(file.name, contents)

    result = run_command("slots records scan")
    expect result.exit_code <= 2
    expect result.stdout.is_empty() == (result.exit_code == 2)
  })
}

test "a reader that goes away ends the command with 141" with scenarios {
  with_example(() => {
    process = start_command("slots records scan")
    process.close_output()
    expect process.wait_for_exit(1m) == 141
  })
}

test "proper movements during a count leave nothing to do" with scenarios {
  result = run_count(
    slot_rows: one_beam([1200, 1200, 1200, 1200, 1200]),
    booked: """
      P1,S2,1200,500
      P3,S4,1200,500
      P5,S5,1200,500
      """,
    scan: """
      slot,pallet,time
      S1,P1,2027-01-06 09:00:00
      S2,EMPTY,2027-01-06 09:01:00
      S3,P2,2027-01-06 09:02:00
      S4,EMPTY,2027-01-06 09:03:00
      S5,P5,2027-01-06 09:04:00
      """,
    log: """
      2027-01-06 09:50:00,P3,,S4
      2027-01-06 09:30:00,P1,S1,S2
      2027-01-06T09:40:00,P2,S3,
      2027-01-06 08:00:00,P5,,S5
      """,
  )

  expect result == CommandResult {
    exit_code: 0,
    stdout: """
      The scan shows what is in 1 of 5 slots.
      Movements overtook the scan of 4 slots.
      To do: 0 moves, 0 corrections, 0 slots to block, 0 checks.

      """,
  }
}

test "a pallet that was put in the wrong slot during the count is rebooked" with scenarios {
  result = run_count(
    slot_rows: one_beam([1200, 1200, 1200, 1200]),
    booked: "P1,S2,1200,500",
    scan: """
      slot,pallet,time
      S1,P1,2027-01-06 09:00:00
      S2,EMPTY,2027-01-06 09:20:00
      S3,P1,2027-01-06 09:21:00
      S4,,
      """,
    log: "2027-01-06 09:10:00,P1,S1,S2",
  )

  expect result == CommandResult {
    exit_code: 1,
    stdout: """
      The scan shows what is in 2 of 4 slots.
      Movements overtook the scan of 1 slot.
      To do: 0 moves, 1 correction, 0 slots to block, 0 checks.

      WHAT HAPPENED
        Next bay  P1  booked in S2  found in S3

      OFFICE: post these corrections together, after any moves
        P1  from S2  to S3

      """,
  }
}

test "a driver isn't sent to a slot that was filled in the second that it was read" with scenarios {
  result = run_count(
    slot_rows: one_beam([600, 1200, 1200, 1200, 1200]),
    booked: """
      P1,S1,1200,900
      P2,S2,1200,500
      """,
    scan: """
      slot,pallet,time
      S1,P1,2027-01-06 09:00:00
      S2,EMPTY,2027-01-06 09:01:00
      S3,P3,2027-01-06 09:02:00
      S4,EMPTY,2027-01-06 09:03:00
      S5,EMPTY,2027-01-06 09:04:00
      """,
    log: """
      2027-01-06 09:01:00,P2,,S2
      2027-01-06 09:30:00,P3,S3,
      2027-01-06 09:02:59,P4,S4,
      """,
  )

  expect result == CommandResult {
    exit_code: 1,
    stdout: """
      The scan shows what is in 3 of 5 slots.
      Movements overtook the scan of 2 slots.
      To do: 1 move, 1 correction, 0 slots to block, 0 checks.

      DRIVERS: make these moves, in this order
        1.  P1  from S1  to S4  too heavy (900 kg, limit 600 kg)

      OFFICE: post these corrections together, after any moves
        P1  from S1  to S4  once it has been moved

      """,
  }
}

test "a slot is rescanned if the wrong pallet may have been shipped from it" with scenarios {
  result = run_count(
    slot_rows: one_beam([1200, 1200, 1200]),
    booked: """
      P2,S2,1200,500
      P3,S3,1200,500
      """,
    scan: """
      slot,pallet,time
      S1,P2,2027-01-06 09:00:00
      S2,P1,2027-01-06 09:01:00
      S3,P3,2027-01-06 09:02:00
      """,
    options: "--show office",
    log: """
      2027-01-06 09:45:00,P1,,
      2027-01-06 09:30:00,P1,S1,
      """,
  )

  expect result == CommandResult {
    exit_code: 1,
    stdout: """
      The scan shows what is in 1 of 3 slots.
      Movements overtook the scan of 2 slots.
      To do: 0 moves, 0 corrections, 1 slot to block, 2 checks.

      OFFICE: block these slots until they have been checked
        S1  isn't known to be empty

      CHECK: go and look
        Rescan S1  it was read as P2 before P1 moved at 2027-01-06 09:30:00
        Rescan S2  it was read as P1 before P1 moved at 2027-01-06 09:30:00

      """,
  }
}

test "a later movement doesn't settle a pallet that was read in two slots" with scenarios {
  result = run_count(
    slot_rows: one_beam([1200, 1200, 1200, 1200]),
    booked: """
      P1,S2,1200,500
      P2,S3,1200,500
      """,
    scan: """
      slot,pallet,time
      S1,EMPTY,2027-01-06 09:00:00
      S2,P1,2027-01-06 09:01:00
      S3,P1,2027-01-06 09:02:00
      S4,EMPTY,2027-01-06 09:03:00
      """,
    log: "2027-01-06 09:30:00,P2,,S3",
  )

  expect result == CommandResult {
    exit_code: 1,
    stdout: """
      The scan shows what is in 2 of 4 slots.
      Movements overtook the scan of 0 slots.
      To do: 0 moves, 0 corrections, 0 slots to block, 2 checks.

      CHECK: go and look
        Rescan S2  P1 was read here and in another slot
        Rescan S3  P1 was read here and in another slot

      """,
  }
}

test "the CSV blocks overtaken slots that lose a booking, or whose movement doesn't fit"
    with scenarios {
  result = run_count(
    slot_rows: one_beam([1200, 1200, 1200, 1200, 1200]),
    booked: "P1,S2,1200,500",
    scan: """
      slot,pallet,time
      S1,P1,2027-01-06 09:00:00
      S2,EMPTY,2027-01-06 09:01:00
      S3,P1,2027-01-06 09:20:00
      S4,P4,2027-01-06 09:05:00
      S4,EMPTY,2027-01-06 09:03:00
      S5,EMPTY,2027-01-06 09:04:00
      """,
    options: "--show csv",
    log: """
      2027-01-06 09:10:00,P1,S1,S2
      2027-01-06 09:30:00,P4,S4,
      2027-01-06 09:40:00,P5,S5,
      """,
  )

  expect result == CommandResult {
    exit_code: 1,
    stdout: """
      action,slot,pallet,after_move
      block,S2,,
      block,S5,,
      unbook,S2,P1,
      book,S3,P1,

      """,
  }
}

test "a movement on a day that doesn't exist is refused" with scenarios {
  result = run_count(
    slot_rows: one_beam([1200, 1200, 1200, 1200, 1200]),
    booked: """
      P1,S2,1200,500
      P3,S4,1200,500
      P5,S5,1200,500
      """,
    scan: """
      slot,pallet,time
      S1,P1,2027-01-06 09:00:00
      S2,EMPTY,2027-01-06 09:01:00
      S3,P2,2027-01-06 09:02:00
      S4,EMPTY,2027-01-06 09:03:00
      S5,P5,2027-01-06 09:04:00
      """,
    log: """
      2027-01-06 09:50:00,P3,,S4
      2027-02-30 09:30:00,P1,S1,S2
      2027-01-06 09:40:00,P2,S3,
      2027-01-06 08:00:00,P5,,S5
      """,
  )

  expect result == CommandResult {
    exit_code: 2,
    stderr: "pallets: log: line 3: time must be a real date and time, written like 2027-01-06 09:30:00\n",
  }
}

test "without --movements, a scan's times are ignored" with scenarios {
  result = run_count(slot_rows: one_beam([1200, 1200]), booked: "P1,S2,1200,500", scan: """
    slot,pallet,time
    S1,P1,2027-01-06 09:00:00
    S2,EMPTY,morning
    """)

  expect result == CommandResult {
    exit_code: 1,
    stdout: """
      The scan shows what is in 2 of 2 slots.
      To do: 0 moves, 1 correction, 0 slots to block, 0 checks.

      WHAT HAPPENED
        Next bay  P1  booked in S2  found in S1

      OFFICE: post these corrections together, after any moves
        P1  from S2  to S1

      """,
  }
}

test "pallets that are booked outside the racks leave nothing to do" with scenarios {
  result = run_count(
    slot_rows: one_beam([1200, 1200, 1200]),
    booked: """
      P1,S1,1200,500
      P2,DOCK,1200,500
      P3,DOCK,2600,1800
      P4, STAGE-1 ,,
      P5,S3,1200,500
      """,
    scan: """
      slot,pallet
      S1,P1
      S2,EMPTY
      """,
    options: "--outside DOCK --outside STAGE-1 --outside QUARANTINE --outside DOCK",
  )

  expect result == CommandResult {
    exit_code: 0,
    stdout: """
      The scan shows what is in 2 of 3 slots.
      To do: 0 moves, 0 corrections, 0 slots to block, 0 checks.

      """,
  }
}

test "a pallet with no room goes to the floor, and a missing one isn't booked at the dock"
    with scenarios {
  result = run_count(
    slot_rows: one_beam([600, 600, 600]),
    booked: """
      P1,S1,1200,900
      P2,DOCK,1200,500
      P3,S2,1200,500
      P4,S3,1200,500
      P5,DOCK,1200,500
      """,
    scan: """
      slot,pallet
      S1,P1
      S2,EMPTY
      S3,P3
      """,
    options: "--outside DOCK",
  )

  expect result == CommandResult {
    exit_code: 1,
    stdout: """
      The scan shows what is in 3 of 3 slots.
      To do: 1 move, 3 corrections, 0 slots to block, 1 check.

      WHAT HAPPENED
        Next bay  P3  booked in S2  found in S3

      DRIVERS: make these moves, in this order
        1.  P1  from S1  to the floor  too heavy (900 kg, limit 600 kg); no free slot is known to hold it

      OFFICE: post these corrections together, after any moves
        P1  from S1  to no location  once it has been moved
        P3  from S2  to S3
        P4  from S3  to no location

      CHECK: go and look
        Find P4  it was booked in S3

      """,
  }
}

test "the CSV has no row for a place outside the racks whose bookings stay" with scenarios {
  result = run_count(
    slot_rows: one_beam([1200, 1200, 1200]),
    booked: """
      P1,S1,1200,500
      P2,DOCK,1200,500
      P3,STAGE-1,1200,500
      P4,STAGE-1,1200,500
      """,
    scan: """
      slot,pallet
      S1,EMPTY
      S2,P1
      S3,P9
      """,
    options: "--show csv --outside ' STAGE-1 ' --outside DOCK",
  )

  expect result == CommandResult {
    exit_code: 1,
    stdout: """
      action,slot,pallet,after_move
      block,S3,,
      unbook,S1,P1,
      book,S2,P1,

      """,
  }
}

test "movements to and from the dock are judged as those with a blank are" with scenarios {
  result = run_count(
    slot_rows: one_beam([1200, 1200, 1200, 1200]),
    booked: """
      P1,STAGE-1,1200,500
      P2,S2,1200,500
      P3,DOCK,1200,500
      P4,S4,1200,500
      """,
    scan: """
      slot,pallet,time
      S1,P1,2027-01-06 09:00:00
      S2,EMPTY,2027-01-06 09:01:00
      S3,P9,2027-01-06 09:02:00
      S4,P4,2027-01-06 09:03:00
      """,
    options: "--outside DOCK --outside STAGE-1",
    log: """
      2027-01-06 09:20:00,P1,S1,DOCK
      2027-01-06 09:30:00,P1,DOCK,STAGE-1
      2027-01-06 09:40:00,P2,DOCK,S2
      2027-01-06 09:50:00,P3,S3,DOCK
      """,
  )

  expect result == CommandResult {
    exit_code: 1,
    stdout: """
      The scan shows what is in 1 of 4 slots.
      Movements overtook the scan of 3 slots.
      To do: 0 moves, 0 corrections, 1 slot to block, 1 check.

      OFFICE: block these slots until they have been checked
        S3  isn't known to be empty

      CHECK: go and look
        Rescan S3  it was read as P9 before P3 moved at 2027-01-06 09:50:00

      """,
  }
}

test "a mistyped place in the records is refused" with scenarios {
  result = run_count(
    slot_rows: one_beam([1200, 1200]),
    booked: """
      P1,S1,1200,500
      P2,DOCK,1200,500
      P3,dock,1200,500
      """,
    scan: "slot,pallet\nS1,P1",
    options: "--outside DOCK",
  )

  expect result == CommandResult {
    exit_code: 2,
    stderr: "pallets: records: line 4: slot dock isn't in the slots file\n",
  }
}

test "a scan of a place outside the racks is refused" with scenarios {
  result = run_count(
    slot_rows: one_beam([1200, 1200]),
    booked: """
      P1,S1,1200,500
      P2,DOCK,1200,500
      """,
    scan: """
      slot,pallet
      S1,P1
      DOCK,P2
      """,
    options: "--outside DOCK",
  )

  expect result == CommandResult {
    exit_code: 2,
    stderr: "pallets: scan: line 3: slot DOCK isn't in the slots file\n",
  }
}

test "a slot can't be given as outside the racks" with scenarios {
  result = run_count(
    slot_rows: one_beam([1200, 1200]),
    booked: "P1,S1,1200,500",
    scan: "slot,pallet\nS1,P1",
    options: "--outside DOCK --outside S2",
  )

  expect result
    == CommandResult { exit_code: 2, stderr: "pallets: --outside S2 is in the slots file\n" }
}

test "a place in the log that wasn't given is refused" with scenarios {
  result = run_count(
    slot_rows: one_beam([1200, 1200]),
    booked: "P1,DOCK,1200,500",
    scan: "slot,pallet,time\nS1,P1,2027-01-06 09:00:00",
    options: "--outside DOCK",
    log: """
      2027-01-06 09:20:00,P1,S1,STAGE-1
      2027-01-06 09:30:00,P1,STAGE-1,DOCK
      """,
  )

  expect result == CommandResult {
    exit_code: 2,
    stderr: "pallets: log: line 2: slot STAGE-1 isn't in the slots file\n",
  }
}

test "a pallet that's booked at the dock, but found in the racks, is rebooked" with scenarios {
  result = run_count(
    slot_rows: one_beam([1200, 1200]),
    booked: """
      P1,DOCK,1200,500
      P2,DOCK,1200,500
      """,
    scan: "slot,pallet,time\nS1,P1,",
    options: "--outside DOCK",
  )

  expect result == CommandResult {
    exit_code: 1,
    stdout: """
      The scan shows what is in 1 of 2 slots.
      To do: 0 moves, 1 correction, 0 slots to block, 0 checks.

      WHAT HAPPENED
        Elsewhere  P1  booked in DOCK  found in S1

      OFFICE: post these corrections together, after any moves
        P1  from DOCK  to S1

      """,
  }
}

test "a blank or unprintable --outside is refused, and isn't printed" with scenarios {
  (name, problem) = each(("", "can't be blank"), ("A\u{1b}1", "can't have control characters"))
  expect run_count(one_beam([1200]), booked: "", scan: "slot,pallet", options: "--outside '{name}'")
    == CommandResult { exit_code: 2, stderr: "pallets: --outside {problem}\n" }
}

test "a pallet with no measures comes out of a closed slot" with scenarios {
  result = run_count(
    slot_rows: "S1,A,L,1,1,0,0\nS2,A,L,2,1,1900,1200",
    booked: "P1,S1,,",
    scan: "slot,pallet\nS1,P1\nS2,EMPTY",
  )

  expect result == CommandResult {
    exit_code: 1,
    stdout: """
      The scan shows what is in 2 of 2 slots.
      To do: 1 move, 1 correction, 0 slots to block, 1 check.

      DRIVERS: make these moves, in this order
        1.  P1  from S1  to the floor  too much for a closed slot; no free slot is known to hold it

      OFFICE: post these corrections together, after any moves
        P1  from S1  to no location  once it has been moved

      CHECK: go and look
        Measure P1  it goes to the floor, and can't be given a slot until then

      """,
  }
}

test "either limit closes a slot, scanned or not, but an unrecorded pallet stays" with scenarios {
  result = run_count(
    slot_rows: """
      S1,A,L,1,1,1900,0
      S2,A,L,2,1,0,0
      S3,A,L,3,1,0,1200
      S4,A,L,4,1,1900,1200
      S5,A,L,5,1,0,0
      """,
    booked: """
      P1,S1,1200,
      P2,S4,,900
      P3,S3,,500
      """,
    scan: """
      slot,pallet
      S1,P1
      S2,P2
      S4,EMPTY
      S5,P9
      """,
  )

  expect result == CommandResult {
    exit_code: 1,
    stdout: """
      The scan shows what is in 4 of 5 slots.
      To do: 2 moves, 2 corrections, 1 slot to block, 4 checks.

      WHAT HAPPENED
        Elsewhere  P2  booked in S4  found in S2

      DRIVERS: make these moves, in this order
        1.  P1  from S1  to the floor  too much for a closed slot; no free slot is known to hold it
        2.  P2  from S2  to the floor  too heavy (900 kg, limit 0 kg); no free slot is known to hold it

      OFFICE: block these slots until they have been checked
        S5  holds P9, which can't be booked yet

      OFFICE: post these corrections together, after any moves
        P1  from S1  to no location  once it has been moved
        P2  from S4  to no location  once it has been moved

      CHECK: go and look
        Scan S3      P3 is booked here, and is too much for a closed slot
        Identify P9  it's in S5, but not in the records
        Measure P1   it goes to the floor, and can't be given a slot until then
        Measure P2   it goes to the floor, and can't be given a slot until then

      """,
  }
}

test "a second log is refused, and not used in place of the first" with scenarios {
  result = run_count(
    slot_rows: one_beam([1200, 1200, 1200]),
    booked: "P1,S2,1200,500",
    scan: "slot,pallet,time\nS3,P1,2027-01-06 09:00:00",
    options: "--movements a.csv --movements b.csv",
    other_logs: [
      ("a.csv", "2027-01-06 09:10:00,P1,S3,S2"),
      ("b.csv", "2027-01-06 09:20:00,P2,S1,"),
    ],
  )

  expect result.exit_code == 2 and result.stdout == "" and result.stderr.contains("--movements")
}

const log_options: List<Text> = ["--movements a.csv", "--movements=a.csv", "--movements b.csv"]
const other_options: List<Text> = ["--outside DOCK", "--show csv", "--show drivers", "--show=all"]

test "of any mix of options, just those with more than one log are refused" (seed: u64)
    with scenarios {
  var rng = random.new(seed)
  log_count = rng.below(4)
  var options = List.filled_by(log_count, _ => log_options[rng.below(log_options.size)])
  for _ in 0..rng.below(4) { options.push(other_options[rng.below(other_options.size)]) }
  rng.shuffle(edit options)

  result = run_count(
    slot_rows: one_beam([1200]),
    booked: "P1,S1,1200,500",
    scan: "slot,pallet,time\nS1,P1,2027-01-06 09:00:00",
    options: options.join(" "),
    other_logs: [("a.csv", ""), ("b.csv", "")],
  )

  if log_count > 1 {
    expect result.exit_code == 2 and result.stdout == "" and result.stderr.contains("--movements")
  } else {
    expect result.exit_code == 0 and result.stdout != "" and result.stderr == ""
  }
}

test "of several views, the last is shown" with scenarios {
  with_example(() => {
    expect run_command("slots records scan --show drivers --show csv")
      == run_command("slots records scan --show csv")
  })
}

test "a pallet that's too heavy for both slots that it was read in is warned of" with scenarios {
  result = run_count(
    slot_rows: one_beam([600, 600, 1200]),
    booked: "P1,S3,1200,900",
    scan: "slot,pallet\nS1,P1\nS2,P1\nS3,EMPTY",
  )

  expect result == CommandResult {
    exit_code: 1,
    stdout: """
      The scan shows what is in 1 of 3 slots.
      To do: 0 moves, 1 correction, 2 slots to block, 3 checks.

      OFFICE: block these slots until they have been checked
        S1  isn't known to be empty
        S2  isn't known to be empty

      OFFICE: post these corrections together, after any moves
        P1  from S3  to no location

      CHECK: go and look
        Rescan S1  P1 was read here and in another slot; P1 would be too heavy (900 kg, limit 600 kg)
        Rescan S2  P1 was read here and in another slot; P1 would be too heavy (900 kg, limit 600 kg)
        Find P1    it was booked in S3

      """,
  }
}

test "rescans for several readings, and for a movement that doesn't fit, warn too" with scenarios {
  result = run_count(
    slot_rows: """
      S1,A,L,1,1,1500,600
      S2,A,L,2,1,1000,1200
      S3,A,L,3,1,1900,1200
      S4,A,L,4,1,1900,1200
      S5,A,L,5,1,1900,1200
      """,
    booked: """
      P1,S3,1200,900
      P2,S1,1200,600
      P3,S4,1200,500
      P4,S5,1800,700
      """,
    scan: """
      slot,pallet,time
      S1,P4,2027-01-06 09:00:00
      S1,P2,2027-01-06 09:01:00
      S1,P1,2027-01-06 09:02:00
      S2,P3,2027-01-06 09:03:00
      """,
    log: "2027-01-06 09:30:00,P7,S2,",
  )

  expect result == CommandResult {
    exit_code: 1,
    stdout: """
      The scan shows what is in 0 of 5 slots.
      Movements overtook the scan of 1 slot.
      To do: 0 moves, 0 corrections, 1 slot to block, 2 checks.

      OFFICE: block these slots until they have been checked
        S2  isn't known to be empty

      CHECK: go and look
        Rescan S1  it was read as P4 and as P2 and as P1; P4 would be too heavy (700 kg, limit 600 kg) and too tall (1800 mm, limit 1500 mm); P1 would be too heavy (900 kg, limit 600 kg)
        Rescan S2  it was read as P3 before P7 moved at 2027-01-06 09:30:00; P3 would be too tall (1200 mm, limit 1000 mm)

      """,
  }
}

test "a scan with no readings is refused, with or without a log" with scenarios {
  (options, log, columns, rows) = each(
    ("--show csv", none, "slot,pallet", each("", "S1,\nS2,")),
    ("", some(""), "slot,pallet,time", each("", "S1,,\nS2,,2027-01-06 09:00:00")),
  )

  scan = "{columns}\n{rows}"
  expect run_count(one_beam([1200, 1200]), "P1,S1,1200,500", scan, options, log)
    == CommandResult { exit_code: 2, stderr: "pallets: scan: there are no readings\n" }
}

test "EMPTY is a reading, even if it's set aside" with scenarios {
  result = run_count(
    slot_rows: one_beam([1200, 1200]),
    booked: "P1,S2,1200,500",
    scan: "slot,pallet,time\nS2,EMPTY,2027-01-06 09:00:00",
    log: "2027-01-06 09:10:00,P1,,S2",
  )

  expect result == CommandResult {
    stdout: """
      The scan shows what is in 0 of 2 slots.
      Movements overtook the scan of 1 slot.
      To do: 0 moves, 0 corrections, 0 slots to block, 0 checks.

      """,
  }
}

test "readings that are all in doubt are still readings" with scenarios {
  result = run_count(one_beam([1200]), booked: "", scan: "slot,pallet\nS1,P1\nS1,EMPTY")
  expect result.exit_code == 1 and result.stdout.contains("Rescan S1")
}

test "a swap is undone, and the overloaded pallet that has no good booking goes to the floor"
    with scenarios {
  result = run_count(
    slot_rows: "S1,A,L,1,2,1900,600\nS2,A,L,2,2,1900,600\nS3,A,L,2,1,1900,1200",
    booked: "P1,S1,1200,900\nP2,S3,1200,900\nP3,S2,1200,500",
    scan: "slot,pallet\nS1,P1\nS2,P2\nS3,P3",
    options: "--show office",
  )

  expect result == CommandResult {
    exit_code: 1,
    stdout: """
      The scan shows what is in 3 of 3 slots.
      To do: 4 moves, 1 correction, 0 slots to block, 0 checks.

      OFFICE: post these corrections together, after any moves
        P1  from S1  to no location  once it has been moved

      """,
  }
}
