// Writes the office's work as CSV, for a stock system to import.
import csv
import ./plan { Plan }
import ./warehouse { PalletId, Warehouse }

// The rows block slots, then free them, then fill them. Posted one at a time in that order, they
// never make a double booking, and never let a slot that's to be blocked look empty.
pub fn as_csv(warehouse: Warehouse, plan: Plan) -> Text {
  var last_move = Map<PalletId, Text>()
  for index, move in plan.moves { last_move[move.pallet] = "{index + 1}" }

  var out = csv.Writer.for_programs(',', line_ending: :lf)
  out.write_row(["action", "slot", "pallet", "after_move"])
  for slot in plan.blocks { out.write_row(["block", "{slot}", "", ""]) }
  for pallet, correction in plan.corrections {
    for slot in warehouse.record(pallet).booked {
      if correction.to == slot { continue }
      out.write_row(["unbook", "{slot}", "{pallet}", last_move.get(pallet) else ""])
    }
  }

  for pallet, correction in plan.corrections {
    slot = correction.to else continue
    if warehouse.record(pallet).booked.has(slot) { continue }
    out.write_row(["book", "{slot}", "{pallet}", last_move.get(pallet) else ""])
  }

  out.take_text()
}
