// What stops the command with exit code 2: bad files, unknown places, no readings and bad options.
import random
import server/scenarios { CommandResult, run_command }
import ../main { one_beam, run_count, with_example }

test "bad input is named, and there's no report" with scenarios {
  with_example(() => {
    expect run_command("slots records x")
      == CommandResult { exit_code: 2, stderr: "pallets: x: no such file or folder\n" }
    expect run_command("slots scan records")
      == CommandResult { exit_code: 2, stderr: "pallets: scan: there's no height_mm column\n" }
    expect run_command("slots records").exit_code == 2
  })
}

type InputFile = slots | records | scan

// Changes one byte of one of the files, or cuts the file off there.
test "a damaged file is refused or reported on, and never crashes the command" (
  file: InputFile,
  position: u16,
  new_byte: u8?,
) with scenarios {
  with_example(() => {
    var contents = scenarios.read_file_bytes(file.name) else panic("the example has it")
    at = Int(position) % contents.size
    if new_byte is some(byte) { contents[at] = byte } else { contents.truncate(at) }
    scenarios.write_file(file.name, contents)

    result = run_command("slots records scan")
    expect result.exit_code <= 2
    expect result.stdout.is_empty() == (result.exit_code == 2)
  })
}

test "two slots at one position are refused" with scenarios {
  result = run_count(
    slot_rows: "S1,A,L,1,1,1900,1200\nS2,A,left,1,1,1900,1200",
    booked: "P1,S1,1200,500",
    scan: "slot,pallet\nS1,P1",
  )

  expect result == CommandResult {
    exit_code: 2,
    stderr: "pallets: slots: line 3: slots S1 and S2 have the same aisle, side, bay and level\n",
  }
}

test "a movement on a day that doesn't exist is refused" with scenarios {
  result = run_count(
    slot_rows: one_beam([1200, 1200, 1200, 1200, 1200]),
    booked: """
      P1,S2,1200,500
      P3,S4,1200,500
      P5,S5,1200,500
      """,
    scan: """
      slot,pallet,time
      S1,P1,2027-01-06 09:00:00
      S2,EMPTY,2027-01-06 09:01:00
      S3,P2,2027-01-06 09:02:00
      S4,EMPTY,2027-01-06 09:03:00
      S5,P5,2027-01-06 09:04:00
      """,
    log: """
      2027-01-06 09:50:00,P3,,S4
      2027-02-30 09:30:00,P1,S1,S2
      2027-01-06 09:40:00,P2,S3,
      2027-01-06 08:00:00,P5,,S5
      """,
  )

  expect result == CommandResult {
    exit_code: 2,
    stderr: "pallets: log: line 3: time must be a real date and time, written like 2027-01-06 09:30:00\n",
  }
}

test "a mistyped place in the records is refused" with scenarios {
  result = run_count(
    slot_rows: one_beam([1200, 1200]),
    booked: """
      P1,S1,1200,500
      P2,DOCK,1200,500
      P3,dock,1200,500
      """,
    scan: "slot,pallet\nS1,P1",
    options: "--outside DOCK",
  )

  expect result == CommandResult {
    exit_code: 2,
    stderr: "pallets: records: line 4: slot dock isn't in the slots file\n",
  }
}

test "a scan of a place outside the racks is refused" with scenarios {
  result = run_count(
    slot_rows: one_beam([1200, 1200]),
    booked: """
      P1,S1,1200,500
      P2,DOCK,1200,500
      """,
    scan: """
      slot,pallet
      S1,P1
      DOCK,P2
      """,
    options: "--outside DOCK",
  )

  expect result == CommandResult {
    exit_code: 2,
    stderr: "pallets: scan: line 3: slot DOCK isn't in the slots file\n",
  }
}

test "a place in the log that wasn't given is refused" with scenarios {
  result = run_count(
    slot_rows: one_beam([1200, 1200]),
    booked: "P1,DOCK,1200,500",
    scan: "slot,pallet,time\nS1,P1,2027-01-06 09:00:00",
    options: "--outside DOCK",
    log: """
      2027-01-06 09:20:00,P1,S1,STAGE-1
      2027-01-06 09:30:00,P1,STAGE-1,DOCK
      """,
  )

  expect result == CommandResult {
    exit_code: 2,
    stderr: "pallets: log: line 2: slot STAGE-1 isn't in the slots file\n",
  }
}

test "a scan with no readings is refused, with or without a log" with scenarios {
  (options, log, columns, rows) = each(
    ("--show csv", none, "slot,pallet", each("", "S1,\nS2,")),
    ("", some(""), "slot,pallet,time", each("", "S1,,\nS2,,2027-01-06 09:00:00")),
  )

  scan = "{columns}\n{rows}"
  expect run_count(one_beam([1200, 1200]), "P1,S1,1200,500", scan, options, log)
    == CommandResult { exit_code: 2, stderr: "pallets: scan: there are no readings\n" }
}

test "EMPTY is a reading, even if it's set aside" with scenarios {
  result = run_count(
    slot_rows: one_beam([1200, 1200]),
    booked: "P1,S2,1200,500",
    scan: "slot,pallet,time\nS2,EMPTY,2027-01-06 09:00:00",
    log: "2027-01-06 09:10:00,P1,,S2",
  )

  expect result == CommandResult {
    stdout: """
      The scan shows what is in 0 of 2 slots.
      Movements overtook the scan of 1 slot.
      To do: 0 moves, 0 corrections, 0 slots to block, 0 checks.

      """,
  }
}

test "readings that are all in doubt are still readings" with scenarios {
  result = run_count(one_beam([1200]), booked: "", scan: "slot,pallet\nS1,P1\nS1,EMPTY")
  expect result.exit_code == 1 and result.stdout.contains("Rescan S1")
}

test "a slot can't be given as outside the racks" with scenarios {
  result = run_count(
    slot_rows: one_beam([1200, 1200]),
    booked: "P1,S1,1200,500",
    scan: "slot,pallet\nS1,P1",
    options: "--outside DOCK --outside S2",
  )

  expect result
    == CommandResult { exit_code: 2, stderr: "pallets: --outside S2 is in the slots file\n" }
}

test "a blank or unprintable --outside is refused, and isn't printed" with scenarios {
  (name, problem) = each(("", "can't be blank"), ("A\u{1b}1", "can't have control characters"))
  expect run_count(one_beam([1200]), booked: "", scan: "slot,pallet", options: "--outside '{name}'")
    == CommandResult { exit_code: 2, stderr: "pallets: --outside {problem}\n" }
}

test "a second log is refused, and not used in place of the first" with scenarios {
  result = run_count(
    slot_rows: one_beam([1200, 1200, 1200]),
    booked: "P1,S2,1200,500",
    scan: "slot,pallet,time\nS3,P1,2027-01-06 09:00:00",
    options: "--movements a.csv --movements b.csv",
    other_logs: [
      ("a.csv", "2027-01-06 09:10:00,P1,S3,S2"),
      ("b.csv", "2027-01-06 09:20:00,P2,S1,"),
    ],
  )

  expect result.exit_code == 2 and result.stdout == "" and result.stderr.contains("--movements")
}

const log_options: List<Text> = ["--movements a.csv", "--movements=a.csv", "--movements b.csv"]
const other_options: List<Text> = ["--outside DOCK", "--show csv", "--show drivers", "--show=all"]

test "of any mix of options, just those with more than one log are refused" (seed: u64)
    with scenarios {
  var rng = random.new(seed)
  log_count = rng.below(4)
  var options = List.filled_by(log_count, _ => log_options[rng.below(log_options.size)])
  for _ in 0..rng.below(4) { options.push(other_options[rng.below(other_options.size)]) }
  rng.shuffle(edit options)

  result = run_count(
    slot_rows: one_beam([1200]),
    booked: "P1,S1,1200,500",
    scan: "slot,pallet,time\nS1,P1,2027-01-06 09:00:00",
    options: options.join(" "),
    other_logs: [("a.csv", ""), ("b.csv", "")],
  )

  if log_count > 1 {
    expect result.exit_code == 2 and result.stdout == "" and result.stderr.contains("--movements")
  } else {
    expect result.exit_code == 0 and result.stdout != "" and result.stderr == ""
  }
}
