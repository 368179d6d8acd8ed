// Tries whole plans on random warehouses, against a plain model of the rules in NOTES.md. The model
// uses none of the program's own rules.
import random
import ./counts { faultless_count, random_count }
import ./plan { Plan }
import ./racks { Content }
import ./warehouse { Load, PalletId, Record, SlotId }
import ./worlds { Kind, World, outside, random_world }

test "drivers can make every move, and then the racks are safe and agree with the records" (
  seed: u64,
) {
  world = random_world(each(Kind.all), seed)
  made = world.plan()
  (known, floor) = world.after_moves(made)

  var next = copy world
  for pallet, correction in made.corrections {
    next.warehouse.records[pallet].booked = if correction.to is some(slot) { [slot] } else { [] }
  }

  for slot, _ in world.warehouse.slots {
    booked = next.warehouse.records.filter((_, record) => record.booked.has(slot)).keys()
    expect booked.size <= 1 and booked.all(pallet => next.booked(pallet) == [slot])
    expect booked.all(pallet => not floor.has(pallet))
    match known.get(slot) {
      some(:empty) => expect booked.is_empty()
      some(:pallet(pallet)) => {
        expect not world.is_too_much(slot, pallet)
        may_stay = world.holds(slot, pallet) or world.booked(pallet).has(slot)
        expect if may_stay {
          booked == [pallet]
        } else {
          booked.is_empty() and made.blocks.has(slot)
        }
      }
      none => expect booked.all(pallet => world.booked(pallet).has(slot))
    }
  }

  // A second run has nothing more to move or correct.
  next.scan = known.map((slot, content) => (slot, content))
  again = next.plan()
  expect again.moves.is_empty() and again.corrections.is_empty()
}

test "a booking outside the racks stays, just if it's the only one there of a pallet that's unseen" (
  seed: u64,
) {
  world = random_world(:docked, seed)
  made = world.plan()
  seen = world.known().values()
  for pallet, record in world.warehouse.records {
    places = record.booked.filter(place => outside.has(place))
    after = world.booked_after(made, pallet)
    if places.size == 1 and not seen.has(:pallet(pallet)) {
      expect after == places and not made.checks.has(:missing(pallet))
      expect made.corrections.has(pallet) == (record.booked != places)
    } else {
      expect after.all(place => not outside.has(place))
    }
  }
}

test "pallets that are only booked outside the racks, and unseen, change nothing in the plan" (
  seed: u64,
) {
  var world = random_world(each(Kind.all), seed)
  usual = world.plan()
  for at, record in world.warehouse.records.values() {
    world.warehouse.records[PalletId("new {at}")] = Record { ..record, booked: [outside[at % 2]] }
  }

  made = world.plan()
  expect made.moves == usual.moves and made.corrections == usual.corrections
  expect made.blocks == usual.blocks and made.checks == usual.checks
  expect made.mismatches == usual.mismatches
}

// Tries every way to fill these slots, and returns the fewest of `unsafe` that are left out. Each
// of `safe` has to have a slot.
fn World.fewest_left_out(self, safe: [PalletId], unsafe: [PalletId], slots: [SlotId]) -> Int {
  pallet = safe.first() else unsafe.first() else return 0
  (other_safe, other_unsafe) = if safe.is_empty() {
    (safe, unsafe[1..])
  } else {
    (safe[1..], unsafe)
  }

  var fewest = if safe.is_empty() { 1 + @fewest_left_out(safe, other_unsafe, slots) } else { 99 }
  for slot in slots {
    if not @holds(slot, pallet) { continue }
    others = slots.filter(other => other != slot)
    fewest = min(fewest, @fewest_left_out(other_safe, other_unsafe, others))
  }

  fewest
}

test "as few pallets as possible end on the floor, and safe ones only move to bring that about" (
  seed: u64,
) {
  world = random_world(:crowded, seed)
  var unsafe = List<PalletId>(), free = List<SlotId>()
  var strays = List<PalletId>(), stray_slots = List<SlotId>()
  for slot, content in world.known() {
    match content {
      :empty => free.push(slot)
      :pallet(pallet) => if world.is_too_much(slot, pallet) {
        unsafe.push(pallet)
        free.push(slot)
      } else if world.holds(slot, pallet) and not world.booked(pallet).has(slot) {
        strays.push(pallet)
        stray_slots.push(slot)
      }
    }
  }

  made = world.plan()
  (_, floor) = world.after_moves(made)
  expect floor.size == world.fewest_left_out(strays, unsafe, free + stray_slots)
  expect floor.keys().all(pallet => unsafe.has(pallet))

  strays_help = floor.size < world.fewest_left_out([], unsafe, free)
  expect made.moves.all(
    move => unsafe.has(move.pallet) or (strays_help and strays.has(move.pallet))
  )
}

test "each pallet that's away from its one recorded slot is explained once" (seed: u64) {
  world = random_world(each(Kind.all), seed)
  expected = world.known().filter_map((slot, content) => {
    :pallet(pallet) = content else return none
    if world.booked(pallet) is [booked] and booked != slot { (pallet, booked, slot) } else { none }
  })

  explained = world.plan().mismatches
    .flat_map(mismatch => mismatch.strays.map(stray => (stray.pallet, stray.booked, stray.found)))
  expect explained.sorted() == expected.sorted()
}

test "the order of the scan's rows changes nothing" (seed: u64) {
  world = random_world(each(Kind.all), seed)
  forward = world.plan()
  backward = plan.make(world.warehouse, world.scan.reversed())
  expect forward.moves == backward.moves and forward.corrections == backward.corrections
  expect forward.mismatches == backward.mismatches and forward.blocks == backward.blocks
}

// The pallets that are moved, each with the slot that it was scanned in.
fn World.moved(self, made: Plan) -> List<(PalletId, SlotId)> {
  @known().filter_map((slot, content) => {
    :pallet(pallet) = content else return none
    if made.moves.any(move => move.pallet == pallet) { (pallet, slot) } else { none }
  })
}

fn slots_with(known: Map<SlotId, Content>, content: Content) -> List<SlotId> {
  known.filter((_, held) => held == content).keys()
}

// Lower is better. An aisle outweighs any number of bays in these warehouses, and so on down.
fn World.cost(self, pallet: PalletId, from: SlotId, to: SlotId) -> Int {
  if @booked(pallet).has(to) { return 0 }
  start = @warehouse.slots[from].place
  end = @warehouse.slots[to].place
  1000 * (start.aisle - end.aisle).abs()
    + 100 * (Int(start.bay) - Int(end.bay)).abs()
    + 10 * (Int(start.level) - Int(end.level)).abs()
    + if start.side == end.side { 1 } else { 2 }
}

test "no slot is left empty that would have suited a moved pallet better" (seed: u64) {
  world = random_world(each(Kind.all), seed)
  made = world.plan()
  (known, _) = world.after_moves(made)
  for (pallet, from) in world.moved(made) {
    for spare in slots_with(known, :empty).filter(slot => world.holds(slot, pallet)) {
      expect slots_with(known, :pallet(pallet)) is [end]
        and world.cost(pallet, from, end) <= world.cost(pallet, from, spare)
    }
  }
}

test "a pallet only loses its recorded slot to one that's booked there too, or has no other" (
  seed: u64,
) {
  world = random_world(each(Kind.all), seed)
  made = world.plan()
  (known, _) = world.after_moves(made)
  before = world.known()
  for (pallet, _) in world.moved(made) {
    [home] = world.booked(pallet) else continue
    if outside.has(home) or not world.holds(home, pallet) { continue }
    some(:pallet(taker)) = known.get(home) else continue
    if before.get(home) == :pallet(taker) or world.booked(taker).has(home) { continue }
    expect slots_with(known, :empty).all(spare => not world.holds(spare, taker))
  }
}

test "no pallet ends on the floor so that another overloaded one can have its recorded slot" (
  seed: u64,
) {
  world = random_world(each(Kind.all), seed)
  made = world.plan()
  (known, floor) = world.after_moves(made)
  came_from = Map.of_pairs(world.moved(made))
  for pallet in floor {
    for home in world.booked(pallet) {
      if outside.has(home) or not world.holds(home, pallet) { continue }
      some(:pallet(taker)) = known.get(home) else continue
      from = came_from.get(taker) else continue
      expect world.booked(taker).has(home) or not world.is_too_much(from, taker)
    }
  }
}

test "if all of the moved pallets could be in their recorded slots, they all are" (seed: u64) {
  // Eight slots are booked as they should be, and then their contents are shuffled.
  var world = random_world(:packed, seed), rng = random.new(seed), stock = List<Content>()
  var slots = rng.sample(world.warehouse.slots.keys(), 8)
  world.warehouse.records.clear()
  for slot in slots {
    limits = world.warehouse.slots[slot].limits
    load = Load { height: max(limits.height - rng.below(3), 1), weight: limits.weight }
    if rng.below(6) == 0 {
      stock.push(:empty)
    } else {
      world.warehouse.records[PalletId("of {slot}")] = Record { load, booked: [slot] }
      stock.push(:pallet(PalletId("of {slot}")))
    }
  }

  rng.shuffle(edit slots)
  world.scan = List.filled_by(slots.size, at => (slots[at], stock[at]))
  made = world.plan()
  moved = world.moved(made)
  cleared = slots_with(world.known(), :empty) + moved.map(mover => mover.1)
  if moved.all(mover => cleared.has(world.booked(mover.0)[0])) {
    expect moved.all(mover => not made.corrections.has(mover.0))
  }
}

test "a pallet is moved once, but for one in each ring, which waits on the floor" (seed: u64) {
  world = random_world(each(Kind.all), seed)
  made = world.plan()
  (known, _) = world.after_moves(made)

  // Follows each moved pallet to the one that takes its slot. A ring counts at its lowest label.
  moved = Map.of_pairs(world.moved(made))
  var rings = 0
  for first, _ in moved {
    var pallet = first
    while known.get(moved[pallet]) is some(:pallet(taker)) and taker >= first {
      if taker == first {
        expect pallet != first
        rings += 1
        break
      }

      pallet = taker
    }
  }

  expect made.moves.size == moved.size + rings
}

// Returns how many of the pallets can have one of the slots each. It's the textbook matching, with
// none of the program's shortcuts, for warehouses that are too large to try every way.
fn World.most_placed(self, pallets: [PalletId], slots: [SlotId]) -> Int {
  var given = Map<SlotId, PalletId>()
  for pallet in pallets {
    var untried = Set.of(slots)
    _ = @place(pallet, edit untried, edit given)
  }

  given.size
}

fn World.place(
  self,
  pallet: PalletId,
  edit untried: Set<SlotId>,
  edit given: Map<SlotId, PalletId>,
) -> Bool {
  for slot in untried.keys() {
    if not (@holds(slot, pallet) and untried.swap_remove(slot)) { continue }
    if given.get(slot) is some(holder) and not @place(holder, edit untried, edit given) { continue }
    given[slot] = pallet
    return true
  }

  false
}

test "larger warehouses also leave as few pallets as possible on the floor" (seed: u64) {
  world = random_world(each(Kind.scattered, :drifted, :packed, :damaged, :derated), seed)
  var pallets = List<PalletId>(), slots = slots_with(world.known(), :empty)
  for slot, content in world.known() {
    :pallet(pallet) = content else continue
    is_stray = world.holds(slot, pallet) and not world.booked(pallet).has(slot)
    if is_stray or world.is_too_much(slot, pallet) {
      pallets.push(pallet)
      slots.push(slot)
    }
  }

  (_, floor) = world.after_moves(world.plan())
  expect floor.size == pallets.size - world.most_placed(pallets, slots)
}

test "if any one of the safe pallets that are moved stayed put, another would lose its place" (
  seed: u64,
) {
  world = random_world(each(Kind.all), seed)
  made = world.plan()
  (_, floor) = world.after_moves(made)
  moved = world.moved(made)
  for (pallet, from) in moved {
    if world.is_too_much(from, pallet) { continue }
    expect not floor.has(pallet)
    others = moved.filter(other => other.0 != pallet)
    placed = others.map(other => other.0).filter(other => not floor.has(other))
    slots = slots_with(world.known(), :empty) + others.map(other => other.1)
    expect world.most_placed(placed, slots) < placed.size
  }
}

test "with movements, the plan is that of the readings that remain, with suspect slots blocked" (
  seed: u64,
) {
  count = random_count(each(Kind.all), seed)
  world = count.world()
  (made, usual) = (count.plan(), world.plan())
  expect made.moves == usual.moves and made.corrections == usual.corrections
  expect made.mismatches == usual.mismatches and made.racks.contents == world.after_moves(made).0

  slots = count.warehouse.slots.keys()
  booked = count.warehouse.records.keys().flat_map(pallet => world.booked_after(made, pallet))
  expect made.blocks == slots.filter(slot => {
    usual.blocks.has(slot) or (count.is_suspect(slot) and not booked.has(slot))
  })

  expect made.overtaken_count == slots.count(slot => count.judged_by(slot) is not none)
}

test "if nobody makes a mistake, there's nothing to do, however readings and movements interleave" (
  seed: u64,
) {
  expect not faultless_count(seed +% u64(each(0..8))).plan().has_work()
}

test "drivers are only sent, and pallets only rebooked, on the word of current readings" (
  seed: u64,
) {
  count = random_count(each(Kind.all), seed)
  made = count.plan()
  current = count.scan.filter(reading => count.overtaker(reading) is none)
  world = World {
    warehouse: count.warehouse,
    scan: current.map(reading => (reading.slot, reading.content)),
  }

  (known, _) = world.after_moves(made)
  expect made.racks.contents.all((slot, content) => known.get(slot) == content)
  for pallet, correction in made.corrections {
    slot = correction.to else continue
    expect world.booked(pallet).has(slot) or known.get(slot) == :pallet(pallet)
  }
}
