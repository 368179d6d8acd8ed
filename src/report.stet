// Puts the findings into words.
import time
import unicode
import ./checks { Check }
import ./mismatches { Mismatch }
import ./plan { Plan }
import ./racks { Content, Move, Spot }
import ./sifting { Overtaken }
import ./warehouse { Kilograms, PalletId, SlotId, Warehouse }

pub fn for_everyone(warehouse: Warehouse, plan: Plan) -> Text {
  summary(warehouse, plan)
    + what_happened(plan.mismatches)
    + moves(warehouse, plan)
    + office_work(warehouse, plan)
}

pub fn for_drivers(warehouse: Warehouse, plan: Plan) -> Text {
  if plan.moves.is_empty() {
    "No pallet has to move.\n"
  } else {
    moves(warehouse, plan).trim_start()
  }
}

pub fn for_office(warehouse: Warehouse, plan: Plan) -> Text {
  summary(warehouse, plan) + office_work(warehouse, plan)
}

fn office_work(warehouse: Warehouse, plan: Plan) -> Text {
  blocks(plan) + corrections(warehouse, plan) + checks(warehouse, plan)
}

fn summary(warehouse: Warehouse, plan: Plan) -> Text {
  all_slots = warehouse.slots.size.with_noun("slot", "slots")
  move_count = plan.moves.size.with_noun("move", "moves")
  correction_count = plan.corrections.size.with_noun("correction", "corrections")
  block_count = plan.blocks.size.with_noun("slot", "slots")
  check_count = plan.checks.size.with_noun("check", "checks")
  overtaken: Text = match plan.overtaken_count {
    some(count) => "Movements overtook the scan of {count.with_noun("slot", "slots")}.\n"
    none => ""
  }

  "The scan shows what is in {plan.racks.contents.size.with_commas()} of {all_slots}.\n"
    + overtaken
    + "To do: {move_count}, {correction_count}, {block_count} to block, {check_count}.\n"
}

// A cell that's wider than a terminal can't be lined up anyway, so it doesn't widen its column.
const max_column_width = 80

// Returns nothing if there are no rows.
fn section(title: Str, rows: [List<Text>]) -> Text {
  if rows.is_empty() { return "" }
  widths = column_widths(rows)
  var text = "\n{title}\n"
  for row in rows {
    for column, cell in row {
      is_last = column == row.size - 1
      text.add("  {unicode.pad_end(cell, if is_last { 0 } else { widths[column] })}")
    }

    text.add("\n")
  }

  text
}

fn column_widths(rows: [List<Text>]) -> List<Int> {
  var widths = List<Int>()
  for row in rows {
    widths.grow_to(row.size, 0)
    for column, cell in row {
      width = unicode.display_width(cell)
      if width <= max_column_width { widths[column] = max(widths[column], width) }
    }
  }

  widths
}

fn what_happened(found: [Mismatch]) -> Text {
  var rows = List<List<Text>>()
  for mismatch in found {
    for index, stray in mismatch.strays {
      title = if index == 0 { name_of(mismatch) } else { "" }
      rows.push([title, "{stray.pallet}", "booked in {stray.booked}", "found in {stray.found}"])
    }
  }

  section("WHAT HAPPENED", rows)
}

fn name_of(mismatch: Mismatch) -> Text {
  match mismatch.pattern {
    :swap => "Swap"
    :run(shift) => "Run of {mismatch.strays.size}, one bay {if shift > 0 { "on" } else { "back" }}"
    :wrong_level => "Wrong level"
    :opposite_side => "Opposite side"
    :next_bay => "Next bay"
    :elsewhere => "Elsewhere"
  }
}

fn moves(warehouse: Warehouse, plan: Plan) -> Text {
  var rows = List<List<Text>>()
  for index, move in plan.moves {
    rows.push([
      "{index + 1}.",
      "{move.pallet}",
      "from {spot_name(move.from)}",
      "to {spot_name(move.to)}",
      reason_to_move(move, warehouse, plan),
    ])
  }

  section("DRIVERS: make these moves, in this order", rows)
}

fn spot_name(spot: Spot) -> Text {
  if spot is :slot(slot) { "{slot}" } else { "the floor" }
}

fn reason_to_move(move: Move, warehouse: Warehouse, plan: Plan) -> Text {
  :slot(from) = move.from else return "was set down earlier"
  reason: Text = if warehouse.is_overloaded(from, move.pallet) {
    excess(move.pallet, from, warehouse)
  } else {
    "makes room"
  }

  if move.to is not :floor { return reason }
  if not plan.racks.on_floor.has(move.pallet) { return "{reason}; set it down for now" }
  "{reason}; no free slot is known to hold it"
}

// Says why the pallet is too much for the slot. If no known measure is over a limit, it's closed.
fn excess(pallet: PalletId, slot: SlotId, warehouse: Warehouse) -> Text {
  load = warehouse.record(pallet).load
  limits = warehouse.slot(slot).limits
  var parts = List<Text>()
  if load.is_too_heavy(limits) and load.weight is some(weight) {
    parts.push("too heavy ({kilograms(weight)}, limit {kilograms(limits.weight)})")
  }

  if load.is_too_tall(limits) and load.height is some(height) {
    parts.push("too tall ({height} mm, limit {limits.height} mm)")
  }

  if parts.is_empty() { "too much for a closed slot" } else { parts.join(" and ") }
}

fn kilograms(weight: Kilograms) -> Text { "{weight.text().without_trailing_zeros()} kg" }

fn corrections(warehouse: Warehouse, plan: Plan) -> Text {
  moved = Set.of(plan.moves.map(move => move.pallet))
  rows = plan.corrections.map((pallet, correction) => {
    row: List<Text> = [
      "{pallet}",
      "from {locations(warehouse.record(pallet).booked)}",
      "to {if correction.to is some(slot) { "{slot}" } else { no_location }}",
    ]
    if moved.has(pallet) { row + ["once it has been moved"] } else { row }
  })

  section("OFFICE: post these corrections together, after any moves", rows)
}

const no_location = "no location"

fn locations(slots: [SlotId]) -> Text {
  if slots.is_empty() { no_location } else { slots.map(slot => "{slot}").join(" and ") }
}

fn blocks(plan: Plan) -> Text {
  rows = plan.blocks.map(slot => {
    row: List<Text> = [
      "{slot}",
      match plan.racks.contents.get(slot) {
        some(:pallet(pallet)) => "holds {pallet}, which can't be booked yet"
        else => "isn't known to be empty"
      },
    ]
    row
  })

  section("OFFICE: block these slots until they have been checked", rows)
}

fn checks(warehouse: Warehouse, plan: Plan) -> Text {
  section("CHECK: go and look", plan.checks.map(check => check_row(check, warehouse)))
}

fn check_row(check: Check, warehouse: Warehouse) -> List<Text> {
  match check {
    :conflicting(slot, contents) => {
      readings = contents.map(content => content_name(content)).join(" and as ")
      rescan_row(slot, "it was read as {readings}", contents, warehouse)
    }
    :read_twice(slot, pallet) => {
      rescan_row(slot, "{pallet} was read here and in another slot", [:pallet(pallet)], warehouse)
    }
    :suspect(slot, Overtaken { reading, movement }) => {
      moved =
        "{movement.pallet} moved at {time.date(movement.time)} {time.time_of_day(movement.time)}"
      reason = "it was read as {content_name(reading.content)} before {moved}"
      rescan_row(slot, reason, [reading.content], warehouse)
    }
    :unscanned(slot) => ["Scan {slot}", "it loses a booking, but wasn't scanned"]
    :maybe_overloaded(slot, pallet) => [
      "Scan {slot}",
      "{pallet} is booked here, and is {excess(pallet, slot, warehouse)}",
    ]
    :unrecorded(slot, pallet) => ["Identify {pallet}", "it's in {slot}, but not in the records"]
    :unmeasured(slot, pallet) => [
      "Measure {pallet}",
      "it's in {slot}, which may not hold it safely",
    ]
    :unmeasured_on_floor(pallet) => [
      "Measure {pallet}",
      "it goes to the floor, and can't be given a slot until then",
    ]
    :missing(pallet) => [
      "Find {pallet}",
      "it was booked in {locations(warehouse.record(pallet).booked)}",
    ]
  }
}

// Any of the readings may be true, so the row warns of each that would overload the slot.
fn rescan_row(slot: SlotId, reason: Str, read_as: [Content], warehouse: Warehouse) -> List<Text> {
  var text = Text(reason)
  for content in read_as {
    if content is :pallet(pallet) and warehouse.is_overloaded(slot, pallet) {
      text.add("; {pallet} would be {excess(pallet, slot, warehouse)}")
    }
  }

  ["Rescan {slot}", text]
}

fn content_name(content: Content) -> Text {
  if content is :pallet(pallet) { "{pallet}" } else { "empty" }
}
