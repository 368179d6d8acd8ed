// Makes random warehouses, and says in plain terms what their files show. It uses none of the
// program's own rules, so that tests can judge the program by it.
import random
import ./plan { Plan }
import ./racks { Content, Reading }
import ./warehouse {
  Kilograms, Limits, Load, PalletId, Place, Record, Side, Slot, SlotId, Warehouse,
}

pub type Kind =
  | crowded    // 8 slots side by side, with the pallets shuffled
  | scattered  // 16 slots here and there in three aisles, with the pallets shuffled
  | drifted    // Two whole aisles, with the mistakes that drivers make
  | packed     // 48 slots of many sizes, nearly full, with pallets that fit where they're booked
  | docked     // As drifted, but with many bookings outside the racks, some right and some wrong
  | damaged    // As scattered, but some slots are closed, and more measures are unknown
  | derated    // As packed, but some slots now bear less, so that several pallets have no room

pub const outside: List<SlotId> = ["DOCK", "STAGE"]

pub data World { warehouse: Warehouse, scan: List<Reading> }

// Sizes and limits come from a few values, so that there are many ties and many misfits. Now and
// then a measure is unknown, a booking is missing or doubled, or a slot is skipped or misread.
pub fn random_world(kind: Kind, seed: u64) -> World {
  var rng = random.new(seed), slots = Map<SlotId, Slot>(), records = Map<PalletId, Record>()
  is_packed = kind is :packed | :derated
  sizes = if is_packed { 6 } else { 3 }
  for at, place in places(kind, edit rng) {
    limits = Limits { height: 1 + rng.below(sizes), weight: Kilograms(1 + rng.below(sizes)) }
    slots[SlotId("S{at}")] = Slot { place, limits }
  }

  var booked_in = slots.keys(), standing_in = slots.keys(), scan = List<Reading>()
  rng.shuffle(edit booked_in)
  if kind is :drifted | :docked {
    standing_in = drift(booked_in, slots, edit rng)
  } else {
    rng.shuffle(edit standing_in)
  }

  pallet_count = rng.between(if is_packed { slots.size - 2 } else { slots.size / 2 }, slots.size)
  for at in 0..pallet_count {
    var booked: List<SlotId> = [if rng.below(4) == 0 { standing_in[at] } else { booked_in[at] }]
    if rng.below(12) == 0 { booked.push_unique(booked_in[rng.below(slots.size)]) }
    if rng.below(12) == 0 { booked.clear() }
    var load = Load { height: 1 + rng.below(3), weight: Kilograms(1 + rng.below(3)) }
    if is_packed {
      limits = slots[booked_in[at]].limits
      load = Load { height: max(limits.height - rng.below(2), 1), weight: limits.weight }
    }

    if rng.below(12) == 0 { load.height = none }
    if rng.below(24) == 0 { load.weight = none }
    if rng.below(20) > 0 { records[PalletId("P{at}")] = Record { load, booked } }
  }

  for at, slot in standing_in {
    content: Content = if at < pallet_count { :pallet(PalletId("P{at}")) } else { :empty }
    if rng.below(8) > 0 { scan.push((slot, content)) }
    if rng.below(20) == 0 {
      scan.push((slot, :pallet(PalletId("P{rng.below(slots.size)}"))))
    }

    if rng.below(40) == 0 { scan.push((slot, :empty)) }
    if rng.below(40) == 0 { scan.push((slot, content)) }
  }

  var warehouse = Warehouse { slots, records }
  if kind is :docked { book_outside(edit warehouse.records, edit rng) }
  if kind is :damaged { damage(edit warehouse, edit rng) }
  if kind is :derated { derate(edit warehouse, edit rng) }

  World { warehouse, scan }
}

fn derate(edit warehouse: Warehouse, edit rng: random.Rng) {
  for _, edit slot in warehouse.slots {
    if rng.below(4) == 0 { slot.limits.weight = Kilograms(1) }
  }
}

fn damage(edit warehouse: Warehouse, edit rng: random.Rng) {
  for _, edit slot in warehouse.slots {
    if rng.below(5) == 0 { slot.limits.height = 0 }
    if rng.below(5) == 0 { slot.limits.weight = 0 }
  }

  for _, edit record in warehouse.records {
    if rng.below(4) == 0 { record.load.height = none }
    if rng.below(4) == 0 { record.load.weight = none }
  }
}

// Adds pallets that aren't in the racks. Then it books some pallets of both sorts outside the
// racks, as well as where they were booked, or instead.
fn book_outside(edit records: Map<PalletId, Record>, edit rng: random.Rng) {
  for at, record in rng.sample(records.values(), 8) {
    records[PalletId("O{at}")] = Record {
      ..record,
      booked: record.booked.first_items(at % 2) + [outside[rng.below(2)]],
    }
  }

  for _, edit record in records {
    if rng.below(4) > 0 { continue }
    if rng.below(2) == 0 { record.booked.clear() }
    record.booked.push_unique(outside[rng.below(2)])
    rng.shuffle(edit record.booked)
  }
}

fn places(kind: Kind, edit rng: random.Rng) -> List<Place> {
  match kind {
    :crowded => grid(aisles: 1, bays: 3, levels: 2).first_items(8)
    :scattered | :damaged => rng.sample(grid(aisles: 3, bays: 4, levels: 3), 16)
    :drifted | :docked => rng.sample(grid(aisles: 2, bays: 5, levels: 2), 40)
    :packed | :derated => grid(aisles: 2, bays: 4, levels: 3)
  }
}

fn grid(aisles: Size, bays: u32, levels: u32) -> List<Place> {
  var all = List<Place>()
  for aisle in 0..aisles {
    for side in Side.all {
      for level in 0..levels {
        for bay in 0..bays { all.push(Place { aisle, side, bay, level }) }
      }
    }
  }

  all
}

// Returns where the contents of each of `slots` are after a few mistakes. A mistake exchanges two
// slots' contents. Doing that along a beam shifts a run.
fn drift(slots: [SlotId], all: Map<SlotId, Slot>, edit rng: random.Rng) -> List<SlotId> {
  var position = Map<Place, Size>()
  for at, slot in slots { position[all[slot].place] = at }

  var now = copy slots
  for _ in 0..8 {
    var from = all[slots[rng.below(slots.size)]].place
    mistake = rng.below(6)
    for _ in 0..if mistake < 2 { rng.between(1, 4) } else { 1 } {
      to = match mistake {
        0 => Place { ..from, bay: (from.bay + 1) % 5 }
        1 => Place { ..from, bay: (from.bay + 4) % 5 }
        2 => Place { ..from, level: 1 - from.level }
        3 => Place { ..from, side: if from.side is :left { :right } else { :left } }
        4 => Place { ..from, aisle: 1 - from.aisle }
        else => all[slots[rng.below(slots.size)]].place
      }

      now.swap(position[from], position[to])
      from = to
    }
  }

  now
}

pub fn World.plan(self) -> Plan { plan.make(@warehouse, @scan) }

pub fn World.holds(self, slot: SlotId, pallet: PalletId) -> Bool {
  limits = @warehouse.slots[slot].limits
  load = (@warehouse.records.get(pallet) else return false).load
  (load.height else 99) <= limits.height and (load.weight else 99) <= limits.weight
}

pub fn World.is_too_much(self, slot: SlotId, pallet: PalletId) -> Bool {
  limits = @warehouse.slots[slot].limits
  load = (@warehouse.records.get(pallet) else return false).load
  if limits.height == 0 or limits.weight == 0 { return true }
  (load.height else 0) > limits.height or (load.weight else 0) > limits.weight
}

pub fn World.booked(self, pallet: PalletId) -> List<SlotId> {
  (@warehouse.records.get(pallet) else return []).booked
}

// The slots that the pallet is booked in once the plan's corrections are posted.
pub fn World.booked_after(self, plan: Plan, pallet: PalletId) -> List<SlotId> {
  correction = plan.corrections.get(pallet) else return @booked(pallet)
  if correction.to is some(slot) { [slot] } else { [] }
}

// The readings that no other reading contradicts.
pub fn World.known(self) -> Map<SlotId, Content> {
  Map.of_pairs(@scan.filter(((slot, content)) => @scan.all(((other_slot, other)) => {
    if other_slot == slot { other == content } else { content is :empty or other != content }
  })))
}

// Plays the moves, and returns what's then in the known slots and on the floor.
pub fn World.after_moves(self, plan: Plan) -> (Map<SlotId, Content>, Set<PalletId>) {
  var known = @known(), floor = Set<PalletId>()
  for move in plan.moves {
    expect move.from != move.to
    if move.from is :slot(slot) {
      expect known.put(slot, :empty) == :pallet(move.pallet)
    } else {
      expect floor.swap_remove(move.pallet)
    }

    if move.to is :slot(slot) {
      expect @holds(slot, move.pallet) and known.put(slot, :pallet(move.pallet)) == :empty
    } else {
      floor.add(move.pallet)
    }
  }

  (known, floor)
}

test "the random warehouses have every kind of mismatch, check and move" {
  var plans = List<Plan>()
  for kind in Kind.all {
    for seed in 0..u64(30) { plans.push(random_world(kind, seed).plan()) }
  }

  mismatches = plans.flat_map(made => made.mismatches)
  expect Set.of(mismatches.map(mismatch => mismatch.pattern))
    == Set.of([:swap, :run(1), :run(-1), :wrong_level, :opposite_side, :next_bay, :elsewhere])
  expect mismatches.any(mismatch => mismatch.strays.size > 2)

  expect mismatches.any(mismatch => outside.has(mismatch.strays[0].booked))
  expect plans.any(made => made.corrections.any((_, correction) => correction.to == outside[0]))

  checks = plans.flat_map(made => made.checks)
  expect checks.any(check => check is :conflicting(_, _))
  expect checks.any(check => check is :read_twice(_, _))
  expect checks.any(check => check is :unscanned(_))
  expect checks.any(check => check is :maybe_overloaded(_, _))
  expect checks.any(check => check is :unrecorded(_, _))
  expect checks.any(check => check is :unmeasured(_, _))
  expect checks.any(check => check is :unmeasured_on_floor(_))
  expect checks.any(check => check is :missing(_))

  expect plans.any(made => made.moves.any(move => move.from is :floor))
  expect plans.any(made => not made.racks.on_floor.is_empty())
}
