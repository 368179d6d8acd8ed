import ./counts { random_count }
import ./plan { Plan }
import ./sketch
import ./worlds { Kind, World, random_world }

fn checks(bookings: Str, readings: Str) -> List<Check> {
  plan.make(sketch.warehouse(bookings), sketch.scan(readings)).checks
}

test "a pallet is missing if its slot was scanned, and not otherwise" {
  expect checks("AL10=a AL20=b =c", "AL10") == [:missing("a")]
}

test "a slot that loses its booking unseen has to be scanned" {
  expect checks("AL10=a", "AL20=a") == [:unscanned("AL10")]
  expect checks("AL10=a AL10=b", "") == [:unscanned("AL10"), :missing("a"), :missing("b")]
}

test "a scan that contradicts itself has to be repeated" {
  expect checks("AL10=a", "AL10=a AL10 AL10=a") == [:conflicting("AL10", [:pallet("a"), :empty])]
  expect checks("AL10=a", "AL10=a AL20=a") == [:read_twice("AL10", "a"), :read_twice("AL20", "a")]
}

test "a pallet that can't be booked has to be identified or measured" {
  expect checks("AL10=unmeasured", "AL10=stranger AL20=unmeasured")
    == [:unrecorded("AL10", "stranger"), :unmeasured("AL20", "unmeasured")]
}

test "an overload on record is raised, though its slot wasn't scanned" {
  expect checks("AL11=heavy", "") == [:maybe_overloaded("AL11", "heavy")]
}

test "a pallet that's taken to the floor isn't missing" {
  expect checks("AL11=heavy", "AL11=heavy").is_empty()
}

test "a pallet that's booked at one place outside the racks isn't missing" {
  expect checks("DOCK=a DOCK=tall_heavy STAGE=unmeasured", "AL10").is_empty()
  expect checks("DOCK=a AL10=a", "AL10").is_empty()
  expect checks("DOCK=a AL10=a", "") == [:unscanned("AL10")]
  expect checks("DOCK=a STAGE=a", "") == [:missing("a")]
}

// A plain model of the checks of one slot, from NOTES.md. `content` is what's known to be in it
// after the moves.
fn World.checks_of(self, slot: SlotId, content: Content?, made: Plan) -> List<Check> {
  if content is some(:pallet(pallet)) {
    if not @warehouse.records.has(pallet) { return [:unrecorded(slot, pallet)] }
    load = @warehouse.records[pallet].load
    lacks_measure = load.height is none or load.weight is none
    if lacks_measure and not @booked(pallet).has(slot) { return [:unmeasured(slot, pallet)] }
  }

  if content is not none { return [] }

  var readings = List<Content>(), expected = List<Check>()
  for (read_slot, reading) in @scan {
    if read_slot == slot { readings.push_unique(reading) }
  }

  booked = @warehouse.records.keys().filter(pallet => @booked(pallet).has(slot))
  kept = booked.filter(pallet => @booked_after(made, pallet).has(slot))
  match readings {
    [] => if kept != booked { expected.push(:unscanned(slot)) }
    [:pallet(pallet)] => expected.push(:read_twice(slot, pallet))
    else => expected.push(:conflicting(slot, readings))
  }

  for pallet in kept {
    if @is_too_much(slot, pallet) { expected.push(:maybe_overloaded(slot, pallet)) }
  }

  expected
}

test "the checks are the model's, in the order of the files" (seed: u64) {
  world = random_world(each(Kind.all), seed)
  made = world.plan()
  (known, floor) = world.after_moves(made)
  seen = world.known().values()
  of_pallets = world.warehouse.records.filter_map((pallet, record) => {
    if floor.has(pallet) and (record.load.height is none or record.load.weight is none) {
      return Check.unmeasured_on_floor(pallet)
    }

    is_missing = not world.booked(pallet).is_empty()
      and world.booked_after(made, pallet).is_empty()
      and not seen.has(:pallet(pallet))
    if is_missing { Check.missing(pallet) } else { none }
  })

  expect made.checks
    == world.warehouse.slots.keys().flat_map(slot => world.checks_of(slot, known.get(slot), made))
      + of_pallets
}

fn slot_to_visit(check: Check) -> SlotId? {
  match check {
    :conflicting(slot, _) | :read_twice(slot, _) | :suspect(slot, _) | :unscanned(slot) => slot
    :maybe_overloaded(slot, _) | :unrecorded(slot, _) | :unmeasured(slot, _) => slot
    :unmeasured_on_floor(_) | :missing(_) => none
  }
}

test "no slot is blocked, and no pallet drops out of the records, without someone being sent" (
  seed: u64,
) {
  world = random_world(each(Kind.all), seed)
  made = world.plan()
  (_, floor) = world.after_moves(made)
  expect made.blocks.all(slot => made.checks.any(check => slot_to_visit(check) == slot))
  for pallet, correction in made.corrections {
    if correction.to is not none or floor.has(pallet) { continue }
    expect made.checks.any(check => check is :missing(one) | :unmeasured(_, one) and one == pallet)
  }
}

test "a suspect slot's check comes in its turn, and replaces only the one for a lost booking" (
  seed: u64,
) {
  count = random_count(each(Kind.all), seed)
  usual = count.world().plan().checks
  of_slots = count.warehouse.slots.keys().flat_map(slot => {
    own = usual.filter(check => slot_to_visit(check) == slot)
    if not count.is_suspect(slot) { return own }
    (reading, movement) = count.judged_by(slot) else panic("a suspect slot was overtaken")
    [Check.suspect(slot, Overtaken { reading, movement })]
      + own.filter(check => check != :unscanned(slot))
  })

  expect count.plan().checks == of_slots + usual.filter(check => slot_to_visit(check) is none)
}
