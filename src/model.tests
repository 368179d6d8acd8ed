// Tries whole plans on small, crowded warehouses, against a plain model of the rules in NOTES.md.
// The model uses none of the program's own rules.
import random
import ./plan { Plan }
import ./racks { Content, Reading }
import ./warehouse {
  Kilograms, Limits, Load, PalletId, Place, Record, Side, Slot, SlotId, Warehouse,
}

data World { warehouse: Warehouse, scan: List<Reading> }

// Sizes and limits come from three values, so that there are many ties and many misfits. Now and
// then a measure is unknown, a booking is missing or doubled, or a slot is skipped or misread.
fn random_world(seed: u64) -> World {
  var rng = random.new(seed), slots = Map<SlotId, Slot>(), records = Map<PalletId, Record>()
  for at in 0..8 {
    side: Side = if at < 6 { :left } else { :right }
    slots[SlotId("S{at}")] = Slot {
      place: Place { aisle: 0, side, bay: u32(at % 3), level: u32(at / 3 % 2) },
      limits: Limits { height: 1 + rng.below(3), weight: Kilograms(1 + rng.below(3)) },
    }
  }

  var booked_in = slots.keys(), standing_in = slots.keys(), scan = List<Reading>()
  rng.shuffle(edit booked_in)
  rng.shuffle(edit standing_in)
  pallet_count = 4 + rng.below(5)
  for at in 0..pallet_count {
    var booked: List<SlotId> = [if rng.below(4) == 0 { standing_in[at] } else { booked_in[at] }]
    if rng.below(12) == 0 { booked.push_unique(booked_in[rng.below(8)]) }
    if rng.below(12) == 0 { booked.clear() }
    var load = Load { height: 1 + rng.below(3), weight: Kilograms(1 + rng.below(3)) }
    if rng.below(12) == 0 { load.height = none }
    if rng.below(20) > 0 { records[PalletId("P{at}")] = Record { load, booked } }
  }

  for at, slot in standing_in {
    content: Content = if at < pallet_count { :pallet(PalletId("P{at}")) } else { :empty }
    if rng.below(8) > 0 { scan.push((slot, content)) }
    if rng.below(20) == 0 { scan.push((slot, :pallet(PalletId("P{rng.below(8)}")))) }
  }

  World { warehouse: Warehouse { slots, records }, scan }
}

fn World.holds(self, slot: SlotId, pallet: PalletId) -> Bool {
  limits = @warehouse.slots[slot].limits
  load = (@warehouse.records.get(pallet) else return false).load
  (load.height else 99) <= limits.height and (load.weight else 99) <= limits.weight
}

fn World.is_too_much(self, slot: SlotId, pallet: PalletId) -> Bool {
  limits = @warehouse.slots[slot].limits
  load = (@warehouse.records.get(pallet) else return false).load
  (load.height else 0) > limits.height or (load.weight else 0) > limits.weight
}

fn World.booked(self, pallet: PalletId) -> List<SlotId> {
  (@warehouse.records.get(pallet) else return []).booked
}

// The readings that no other reading contradicts.
fn World.known(self) -> Map<SlotId, Content> {
  Map.of_pairs(@scan.filter(((slot, content)) => @scan.all(((other_slot, other)) => {
    if other_slot == slot { other == content } else { content is :empty or other != content }
  })))
}

// Plays the moves, and returns what's then in the known slots and on the floor.
fn World.after_moves(self, plan: Plan) -> (Map<SlotId, Content>, Set<PalletId>) {
  var known = @known(), floor = Set<PalletId>()
  for move in plan.moves {
    expect move.from != move.to
    if move.from is :slot(slot) {
      expect known.put(slot, :empty) == :pallet(move.pallet)
    } else {
      expect floor.swap_remove(move.pallet)
    }

    if move.to is :slot(slot) {
      expect @holds(slot, move.pallet) and known.put(slot, :pallet(move.pallet)) == :empty
    } else {
      floor.add(move.pallet)
    }
  }

  (known, floor)
}

test "drivers can make every move, and then the racks are safe and agree with the records" (
  seed: u64,
) {
  world = random_world(seed)
  made = plan.make(world.warehouse, world.scan)
  (known, floor) = world.after_moves(made)

  var next = copy world
  for pallet, correction in made.corrections {
    next.warehouse.records[pallet].booked = if correction.to is some(slot) { [slot] } else { [] }
  }

  for slot, _ in world.warehouse.slots {
    booked = next.warehouse.records.filter((_, record) => record.booked.has(slot)).keys()
    expect booked.size <= 1 and booked.all(pallet => next.booked(pallet) == [slot])
    expect booked.all(pallet => not floor.has(pallet))
    match known.get(slot) {
      some(:empty) => expect booked.is_empty()
      some(:pallet(pallet)) => {
        expect not world.is_too_much(slot, pallet)
        may_stay = world.holds(slot, pallet) or world.booked(pallet).has(slot)
        expect if may_stay {
          booked == [pallet]
        } else {
          booked.is_empty() and made.blocks.has(slot)
        }
      }
      none => expect booked.all(pallet => world.booked(pallet).has(slot))
    }
  }

  // A second run has nothing more to move or correct.
  next.scan = known.map((slot, content) => (slot, content))
  again = plan.make(next.warehouse, next.scan)
  expect again.moves.is_empty() and again.corrections.is_empty()
}

// Tries every way to fill these slots, and returns the fewest of `unsafe` that are left out. Each
// of `safe` has to have a slot.
fn World.fewest_left_out(self, safe: [PalletId], unsafe: [PalletId], slots: [SlotId]) -> Int {
  pallet = safe.first() else unsafe.first() else return 0
  (other_safe, other_unsafe) = if safe.is_empty() {
    (safe, unsafe[1..])
  } else {
    (safe[1..], unsafe)
  }

  var fewest = if safe.is_empty() { 1 + @fewest_left_out(safe, other_unsafe, slots) } else { 99 }
  for slot in slots {
    if not @holds(slot, pallet) { continue }
    others = slots.filter(other => other != slot)
    fewest = min(fewest, @fewest_left_out(other_safe, other_unsafe, others))
  }

  fewest
}

test "as few pallets as possible end on the floor, and safe ones only move to bring that about" (
  seed: u64,
) {
  world = random_world(seed)
  var unsafe = List<PalletId>(), free = List<SlotId>()
  var strays = List<PalletId>(), stray_slots = List<SlotId>()
  for slot, content in world.known() {
    match content {
      :empty => free.push(slot)
      :pallet(pallet) => if world.is_too_much(slot, pallet) {
        unsafe.push(pallet)
        free.push(slot)
      } else if world.holds(slot, pallet) and not world.booked(pallet).has(slot) {
        strays.push(pallet)
        stray_slots.push(slot)
      }
    }
  }

  made = plan.make(world.warehouse, world.scan)
  (_, floor) = world.after_moves(made)
  expect floor.size == world.fewest_left_out(strays, unsafe, free + stray_slots)
  expect floor.keys().all(pallet => unsafe.has(pallet))

  strays_help = floor.size < world.fewest_left_out([], unsafe, free)
  expect made.moves.all(
    move => unsafe.has(move.pallet) or (strays_help and strays.has(move.pallet))
  )
}

test "each pallet that's away from its one recorded slot is explained once" (seed: u64) {
  world = random_world(seed)
  expected = world.known().filter_map((slot, content) => {
    :pallet(pallet) = content else return none
    if world.booked(pallet) is [booked] and booked != slot { (pallet, booked, slot) } else { none }
  })

  explained = plan.make(world.warehouse, world.scan).mismatches
    .flat_map(mismatch => mismatch.strays.map(stray => (stray.pallet, stray.booked, stray.found)))
  expect explained.sorted() == expected.sorted()
}

test "the order of the scan's rows changes nothing" (seed: u64) {
  world = random_world(seed)
  forward = plan.make(world.warehouse, world.scan)
  backward = plan.make(world.warehouse, world.scan.reversed())
  expect forward.moves == backward.moves and forward.corrections == backward.corrections
  expect forward.mismatches == backward.mismatches and forward.blocks == backward.blocks
}
