// These tests run the real main on a simulated machine. So do those in end_to_end/, which has a
// file for each subject, and uses the helpers here.
import server/scenarios { CommandResult, run_command, start_command }

const example_slots: [u8] = embed "../example/slots.csv"
const example_records: [u8] = embed "../example/records.csv"
const example_scan: [u8] = embed "../example/scan.csv"
const example_report: [u8] = embed "../example/report.txt"

pub fn with_example(scene: fn()) {
  scenarios.run(main, autostart: false, () => {
    scenarios.write_file("slots", example_slots)
    scenarios.write_file("records", example_records)
    scenarios.write_file("scan", example_scan)
    scene()
  })
}

// Runs the command on the files `slots`, `records` and `scan`. Only `scan` comes with its header,
// since its columns vary. A `log` is passed as `--movements log`. The `other_logs`, each a name and
// its rows, are only written, for `options` to name.
pub fn run_count(
  slot_rows: Str,
  booked: Str,
  scan: Str,
  options: Str = "",
  log: Str? = none,
  other_logs: [(Str, Str)] = [],
) -> CommandResult {
  var result = CommandResult {}
  scenarios.run(main, autostart: false, () => {
    slot_columns = "slot,aisle,side,bay,level,max_height_mm,max_weight_kg"
    scenarios.write_file("slots", "{slot_columns}\n{slot_rows}\n")
    scenarios.write_file("records", "pallet,slot,height_mm,weight_kg\n{booked}\n")
    scenarios.write_file("scan", "{scan}\n")
    for (name, rows) in other_logs { write_log(name, rows) }
    var command = "slots records scan {options}"
    if log is some(rows) {
      write_log("log", rows)
      command.add(" --movements log")
    }

    result = run_command(command)
  })

  result
}

fn write_log(name: Str, rows: Str) { scenarios.write_file(name, "time,pallet,from,to\n{rows}\n") }

// Returns the rows of slots that stand side by side, from S1 on, and have these weight limits.
pub fn one_beam(limits: [Int]) -> Text {
  List.filled_by(limits.size, at => "S{at + 1},A,L,{at + 1},1,1900,{limits[at]}").join("\n")
}

test "the example's report" with scenarios {
  with_example(() => {
    expect run_command(each("slots records scan", "slots records scan --show all"))
      == CommandResult { exit_code: 1, stdout: example_report.utf8_lossy() }
  })
}

test "a scan that matches the records exits with 0" with scenarios {
  with_example(() => {
    scenarios.write_file("scan", "slot,pallet\nA-L-1-1,P501\nA-L-4-2,EMPTY\n")
    expect run_command("slots records scan") == CommandResult {
      stdout: "The scan shows what is in 2 of 16 slots.\nTo do: 0 moves, 0 corrections, 0 slots to block, 0 checks.\n",
    }
  })
}

test "a reader that goes away ends the command with 141" with scenarios {
  with_example(() => {
    process = start_command("slots records scan")
    process.close_output()
    expect process.wait_for_exit(1m) == 141
  })
}
