// These tests run the real main on a simulated machine.
import server/scenarios { CommandResult, run_command, start_command }

const slots: [u8] = embed "../example/slots.csv"
const records: [u8] = embed "../example/records.csv"
const scan: [u8] = embed "../example/scan.csv"
const example_report: [u8] = embed "../example/report.txt"

fn with_example(scene: fn()) {
  scenarios.run(main, autostart: false, () => {
    scenarios.write_file("slots", slots)
    scenarios.write_file("records", records)
    scenarios.write_file("scan", scan)
    scene()
  })
}

test "the example's report" with scenarios {
  with_example(() => {
    expect run_command("slots records scan")
      == CommandResult { exit_code: 1, stdout: example_report.utf8_lossy() }
  })
}

test "a scan that matches the records exits with 0" with scenarios {
  with_example(() => {
    scenarios.write_file("scan", "slot,pallet\nA-L-1-1,P501\nA-L-4-2,EMPTY\n")
    expect run_command("slots records scan") == CommandResult {
      stdout: "The scan shows what is in 2 of 16 slots.\nTo do: 0 moves, 0 corrections, 0 slots to block, 0 checks.\n",
    }
  })
}

test "drivers and the office can each be shown just their part" with scenarios {
  with_example(() => {
    expect run_command("slots records scan --show drivers").stdout == """
      DRIVERS: make these moves, in this order
        1.  P201  from A-R-1-2  to A-L-2-1  too heavy (950 kg, limit 600 kg)

      """

    office = run_command("slots records scan --show office").stdout
    expect office.contains("OFFICE") and office.contains("CHECK") and not office.contains("DRIVERS")
    expect run_command("slots records scan --show csv").stdout.contains("\nbook,A-L-2-1,P201,1\n")

    scenarios.write_file("scan", "slot,pallet\n")
    expect run_command("slots records scan --show drivers")
      == CommandResult { stdout: "No pallet has to move.\n" }
  })
}

test "bad input is named, and there's no report" with scenarios {
  with_example(() => {
    expect run_command("slots records x")
      == CommandResult { exit_code: 2, stderr: "pallets: x: no such file or folder\n" }
    expect run_command("slots scan records")
      == CommandResult { exit_code: 2, stderr: "pallets: scan: there's no height_mm column\n" }
    expect run_command("slots records").exit_code == 2
  })
}

type InputFile = slots | records | scan

// Changes one byte of one of the files, or cuts the file off there.
test "a damaged file is refused or reported on, and never crashes the command" (
  file: InputFile,
  position: u16,
  new_byte: u8?,
) with scenarios {
  with_example(() => {
    var contents = scenarios.read_file_bytes(file.name) else panic("the example has it")
    at = Int(position) % contents.size
    if new_byte is some(byte) { contents[at] = byte } else { contents.truncate(at) }
    scenarios.write_file(file.name, contents)

    result = run_command("slots records scan")
    expect result.exit_code <= 2
    expect result.stdout.is_empty() == (result.exit_code == 2)
  })
}

test "a reader that goes away ends the command with 141" with scenarios {
  with_example(() => {
    process = start_command("slots records scan")
    process.close_output()
    expect process.wait_for_exit(1m) == 141
  })
}
