// pallets SLOTS RECORDS SCAN [--movements FILE] [--outside NAME]... [--show all|drivers|office|csv]
//
// Reads the files and prints a report. It changes no file.
import cli
import io
import system
import ./input { BadInput }
import ./plan
import ./postings
import ./report
import ./warehouse { Warehouse }

// Compares a scan of the racks with the recorded pallet locations, and says what to move or rebook.
data Options {
  slots: cli.File,       // CSV: slot,aisle,side,bay,level,max_height_mm,max_weight_kg
  records: cli.File,     // CSV: pallet,slot,height_mm,weight_kg
  scan: cli.File,        // CSV: slot,pallet, with the word EMPTY for an empty slot
  movements: cli.File?,  // CSV: time,pallet,from,to. SCAN then needs a time column
  outside: List<Text>,   // a place outside the racks, like DOCK, for RECORDS and --movements
  show: List<View>,      // what to print: the last given, or all. csv is for a stock system
}

// One view is printed. `show` is a list only because `main` refuses a repeat of any option that
// isn't one. It has to for --movements, but --show may be repeated, and then the last one counts.
type View = all | drivers | office | csv

Options is cli.Cli {
  slots as "SLOTS",
  records as "RECORDS",
  scan as "SCAN",
  movements as "--movements FILE",
  outside as "--outside NAME",
  show as "--show"
}

table Outcome  | exit_code: u8 {
  all_in_order | 0
  work_to_do   | 1
  bad_input    | 2
  output_lost  | 3
}

fn read_file<T: Owned>(file: cli.File, parse: fn(Str) -> T fails BadInput) -> T {
  text = io.read_text(file.path()) catch e {
    fail BadInput { message: "{file.text()}: {e.reason}" }
  }

  parse(text) catch e { fail BadInput { message: "{file.text()}: {e.message}" } }
}

fn run(options: Options) -> Outcome {
  // A report is only printed of a scan that has a reading.
  claim before io.with_stdout(_) {
    (any input.read_scan(_, _) returned scan { not scan.is_empty() })
      or any input.read_timed_scan(_, _) returned scan { not scan.is_empty() }
  }

  claim never uses Stdout except [io.with_stdout]

  slots = read_file(options.slots, text => input.read_slots(text))
  outside = input.read_outside(options.outside, slots)
  records = read_file(options.records, text => input.read_records(text, slots, outside))
  warehouse = Warehouse { slots, records }

  work = if options.movements is some(movements) {
    scan = read_file(options.scan, text => input.read_timed_scan(text, warehouse.slots))
    log = read_file(movements, text => input.read_movements(text, warehouse.slots, outside))
    plan.make_with_movements(warehouse, scan, log)
  } else {
    plan.make(warehouse, read_file(options.scan, text => input.read_scan(text, warehouse.slots)))
  }

  text = match options.show.last() else :all {
    :all => report.for_everyone(warehouse, work)
    :drivers => report.for_drivers(warehouse, work)
    :office => report.for_office(warehouse, work)
    :csv => postings.as_csv(warehouse, work)
  }

  io.with_stdout(add => add(text))
  if work.has_work() { :work_to_do } else { :all_in_order }
}

fn report_error(outcome: Outcome, message: Str) -> u8 {
  io.report(outcome.exit_code, "pallets: {system.unquoted_line(message)}")
}

fn main() -> u8 {
  options = cli.read<Options>("pallets", reject_repeats: true) catch e { return cli.report(e) }
  outcome = run(options) catch e {
    return match e {
      BadInput(bad) => report_error(:bad_input, bad.message)
      io.Error(cause) => report_error(:output_lost, "the output is incomplete: {cause}")
    }
  }

  outcome.exit_code
}
