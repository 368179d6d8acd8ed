// Makes random counts during which pallets move, and says in plain terms which readings remain. It
// uses none of the program's own rules, so that tests can judge the program by it.
import random
import ./movements { Movement, TimedReading }
import ./plan { Plan }
import ./racks { Content }
import ./sketch
import ./warehouse { PalletId, SlotId, Warehouse }
import ./worlds { Kind, World, random_world }

pub data Count { warehouse: Warehouse, scan: List<TimedReading>, log: List<Movement> }

// Gives times to a random warehouse's scan, and adds a log that's only sometimes in step with it.
// There are few different times, so that there are many ties.
pub fn random_count(kind: Kind, seed: u64) -> Count {
  world = random_world(kind, seed)
  slots = world.warehouse.slots.keys()
  var rng = random.new(~seed), scan = List<TimedReading>(), log = List<Movement>()
  for (slot, content) in world.scan {
    scan.push(TimedReading { time: any_time(edit rng), slot, content })
    if rng.below(5) == 0 {
      other = world.scan[rng.below(world.scan.size)].1
      scan.push(TimedReading { time: any_time(edit rng), slot, content: other })
    }
  }

  rng.shuffle(edit scan)
  for _ in 0..rng.below(slots.size) {
    var movement = Movement {
      time: any_time(edit rng),
      pallet: PalletId("P{rng.below(slots.size)}"),
      from: slots.get(rng.below(slots.size * 3 / 2)),
      to: slots.get(rng.below(slots.size * 3 / 2)),
    }

    if rng.below(2) == 0 and rng.choice(world.scan) is some((slot, :pallet(pallet))) {
      movement = Movement { ..movement, pallet, from: slot }
    }

    if rng.below(8) == 0 { movement.to = movement.from }
    log.push(movement)
  }

  Count { warehouse: world.warehouse, scan, log }
}

fn any_time(edit rng: random.Rng) -> Moment { Moment.from_seconds(rng.below(5)) }

// Plays a count of five slots in which nobody makes a mistake. Each second has one reading or one
// movement. Pallets arrive, leave, come back, move outside the racks and are put back where they
// were. Some of those that end outside the racks are booked at the dock.
pub fn faultless_count(seed: u64) -> Count {
  slots: List<SlotId> = ["AL10", "AL11", "AL20", "AR10", "BL10"]
  pallets: List<PalletId> = ["a", "b", "c", "d", "unmeasured"]
  var rng = random.new(seed), scan = List<TimedReading>(), log = List<Movement>()
  var standing = Map<PalletId, SlotId>()
  for at, pallet in pallets {
    if rng.below(2) == 0 { standing[pallet] = slots[at] }
  }

  for second in 0..rng.below(40) {
    time = Moment.from_seconds(second)
    slot = slots[rng.below(slots.size)]
    held = pallets.first_where(pallet => standing.get(pallet) == slot)
    if rng.below(3) > 0 {
      content: Content = if held is some(pallet) { :pallet(pallet) } else { :empty }
      scan.push(TimedReading { time, slot, content })
      continue
    }

    pallet = pallets[rng.below(pallets.size)]
    from = standing.swap_remove(pallet)
    if held is none or held == pallet { standing[pallet] = slot }
    log.push(Movement { time, pallet, from, to: standing.get(pallet) })
  }

  rng.shuffle(edit scan)
  rng.shuffle(edit log)
  bookings = standing.map((pallet, slot) => "{slot}={pallet}").join(" ")
  at_dock = pallets
    .filter(pallet => not standing.has(pallet) and rng.below(2) == 0)
    .map(pallet => "DOCK={pallet}")
    .join(" ")
  Count { warehouse: sketch.warehouse("=a {bookings} {at_dock}"), scan, log }
}

pub fn Count.plan(self) -> Plan { plan.make_with_movements(@warehouse, @scan, @log) }

pub fn Count.overtaker(self, reading: TimedReading) -> Movement? {
  for movement in @log.sorted_by(movement => movement.time) {
    names_it =
      [movement.from, movement.to].has(reading.slot) or reading.content == :pallet(movement.pallet)
    if names_it and movement.time >= reading.time { return movement }
  }

  none
}

pub fn Count.remains(self, reading: TimedReading) -> Bool {
  movement = @overtaker(reading) else return true
  @scan.any(other => {
    two_ways = other.slot == reading.slot and other.content != reading.content
    two_slots =
      other.slot != reading.slot and other.content == reading.content and other.content != :empty
    (two_ways or two_slots) and other.time <= movement.time and @overtaker(other) is none
  })
}

// The warehouse with just the readings that remain.
pub fn Count.world(self) -> World {
  remaining = @scan.filter(reading => @remains(reading))
  World { warehouse: @warehouse, scan: remaining.map(reading => (reading.slot, reading.content)) }
}

// If the slot's readings were all set aside, returns the latest, and the movement that overtook it.
pub fn Count.judged_by(self, slot: SlotId) -> (TimedReading, Movement)? {
  readings = @scan.filter(reading => reading.slot == slot).sorted_by(reading => reading.time)
  if readings.any(reading => @remains(reading)) { return none }
  latest = try readings.last()
  (latest, try @overtaker(latest))
}

pub fn Count.is_suspect(self, slot: SlotId) -> Bool {
  (reading, movement) = @judged_by(slot) else return false
  if movement.from == slot { return reading.content != :pallet(movement.pallet) }
  movement.to != slot or reading.content != :empty
}

test "the random counts have kept readings, movements that fit and don't, and moves" {
  counts = List.filled_by(20, seed => random_count(:scattered, u64(seed)))
  expect counts.any(count => count.scan.any(reading => {
    count.overtaker(reading) is not none and count.remains(reading)
  }))

  is_suspect = each(true, false)
  expect counts.any(count => count.warehouse.slots.any((slot, _) => {
    count.judged_by(slot) is not none and count.is_suspect(slot) == is_suspect
  }))

  expect counts.any(count => not count.plan().moves.is_empty())
}
