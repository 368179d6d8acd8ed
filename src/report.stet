// Puts the findings into words.
import unicode
import ./mismatches { Mismatch }
import ./racks { Racks }
import ./warehouse { Warehouse }

pub fn for_everyone(warehouse: Warehouse, racks: Racks, found: [Mismatch]) -> Text {
  coverage(warehouse, racks) + what_happened(found)
}

fn coverage(warehouse: Warehouse, racks: Racks) -> Text {
  all_slots = warehouse.slots.size.with_noun("slot", "slots")
  "The scan shows what is in {racks.contents.size.with_commas()} of {all_slots}.\n"
}

// Returns nothing if there are no rows.
fn section(title: Str, rows: [List<Text>]) -> Text {
  if rows.is_empty() { return "" }
  var text = "\n{title}\n"
  for line in unicode.format_table(rows, []).lines() { text.add("  {line}\n") }
  text
}

fn what_happened(found: [Mismatch]) -> Text {
  var rows = List<List<Text>>()
  for mismatch in found {
    for index, stray in mismatch.strays {
      title = if index == 0 { name_of(mismatch) } else { "" }
      rows.push([title, "{stray.pallet}", "booked in {stray.booked}", "found in {stray.found}"])
    }
  }

  section("WHAT HAPPENED", rows)
}

fn name_of(mismatch: Mismatch) -> Text {
  match mismatch.pattern {
    :swap => "Swap"
    :run(shift) => "Run of {mismatch.strays.size}, one bay {if shift > 0 { "on" } else { "back" }}"
    :wrong_level => "Wrong level"
    :opposite_side => "Opposite side"
    :next_bay => "Next bay"
    :elsewhere => "Elsewhere"
  }
}
