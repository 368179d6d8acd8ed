// Sets aside the readings that movements have overtaken, since the records have moved on from them.
import ./movements {
  History, Movement, Subject, TimedReading, is_about, is_current, is_overtaken_by,
  some_movement_is_first,
}
import ./racks { Content, Reading, shows, was_scanned }
import ./warehouse { SlotId }

pub data Overtaken { reading: TimedReading, movement: Movement }

// The slots whose readings were all set aside, each with its latest one.
pub type OvertakenSlots = Map<SlotId, Overtaken>

pub data Sifted { remaining: List<Reading>, overtaken: OvertakenSlots }

// One slot was read in two ways, or one pallet in two slots.
spec fn disagree(one: TimedReading, other: TimedReading) -> Bool {
  if one.slot == other.slot {
    one.content != other.content
  } else {
    one.content is not :empty and one.content == other.content
  }
}

spec fn is_disputed(
  scan: [TimedReading],
  log: [Movement],
  reading: TimedReading,
  until: Moment,
) -> Bool {
  any other in scan {
    is_current(log, other) and other.time <= until and disagree(reading, other)
  }
}

spec fn is_set_aside(scan: [TimedReading], log: [Movement], reading: TimedReading) -> Bool {
  any row, movement in log {
    is_overtaken_by(log, reading, row) and not is_disputed(scan, log, reading, movement.time)
  }
}

pub spec fn is_currently_read(
  scan: [TimedReading],
  log: [Movement],
  slot: SlotId,
  content: Content,
) -> Bool {
  any reading in scan {
    reading.slot == slot and reading.content == content and is_current(log, reading)
  }
}

spec fn are_remaining(remaining: [Reading], scan: [TimedReading], log: [Movement]) -> Bool {
  every untimed: Reading {
    remaining.has(untimed) == any reading in scan {
      (reading.slot, reading.content) == untimed and not is_set_aside(scan, log, reading)
    }
  }
}

pub fn sift(scan: [TimedReading], history: History) -> Sifted {
  claim are_remaining(result.remaining, scan, history.log)

  // An overtaken reading that's kept is never believed.
  claim every slot: SlotId, content: Content {
    if shows(result.remaining, slot, content) {
      is_currently_read(scan, history.log, slot, content)
    }
  } by {
    kept_stays_in_doubt(result.remaining, scan, history.log, slot, content)
  }

  claim every slot: SlotId {
    result.overtaken.has(slot)
      == ((any reading in scan { reading.slot == slot })
        and not was_scanned(result.remaining, slot))
  }

  first_read = earliest_current(scan, history)
  var remaining = List<Reading>(), overtaken = OvertakenSlots()
  for at, reading in scan {
    invariant every untimed: Reading {
      remaining.has(untimed) == any done in scan[..at] {
        (done.slot, done.content) == untimed and not is_set_aside(scan, history.log, done)
      }
    }

    invariant every slot: SlotId {
      (overtaken.has(slot) or was_scanned(remaining, slot))
        == any done in scan[..at] { done.slot == slot }
    }

    overtaker = set_aside_by(reading, history, first_read)
    prove (overtaker is not none) == is_set_aside(scan, history.log, reading)
    match overtaker {
      none => remaining.push((reading.slot, reading.content))
      some(movement) => {
        if overtaken.get(reading.slot) is some(latest) and latest.reading.time > reading.time {
          continue
        }

        overtaken[reading.slot] = Overtaken { reading, movement }
      }
    }
  }

  still_read = Set.of(remaining.map(reading => reading.0))
  overtaken.retain((slot, _) => not still_read.has(slot))
  Sifted { remaining, overtaken }
}

// The current reading for whose sake an overtaken one is kept remains too, and contradicts it.
proof fn kept_stays_in_doubt(
  remaining: [Reading],
  scan: [TimedReading],
  log: [Movement],
  slot: SlotId,
  content: Content,
) {
  require are_remaining(remaining, scan, log), shows(remaining, slot, content)
  claim is_currently_read(scan, log, slot, content)

  prove every other in scan {
    if is_current(log, other) { remaining.has((other.slot, other.content)) }
  }

  prove every reading in scan {
    if reading.slot == slot
        and reading.content == content
        and not is_set_aside(scan, log, reading) {
      is_current(log, reading)
    }
  } by {
    some_movement_is_first(log, reading)
  }
}

spec fn are_first_reads(
  first_read: Map<Subject, Moment>,
  scan: [TimedReading],
  log: [Movement],
) -> Bool {
  every subject: Subject, until: Moment {
    was_read_by(first_read, subject, until) == any reading in scan {
      is_current(log, reading) and is_about(reading, subject) and reading.time <= until
    }
  }
}

fn was_read_by(first_read: Map<Subject, Moment>, subject: Subject, until: Moment) -> Bool {
  first_read.get(subject) is some(time) and time <= until
}

// Returns the time of the earliest current reading of each slot and pallet that has one.
fn earliest_current(scan: [TimedReading], history: History) -> Map<Subject, Moment> {
  claim are_first_reads(result, scan, history.log)

  var first_read = Map<Subject, Moment>()
  for reading in scan {
    if history.overtaker(reading) is none { note_reading(edit first_read, reading) }
  }

  first_read
}

fn note_reading(edit first_read: Map<Subject, Moment>, reading: TimedReading) {
  claim every subject: Subject, until: Moment {
    was_read_by(first_read, subject, until)
      == (was_read_by(old first_read, subject, until)
        or (is_about(reading, subject) and reading.time <= until))
  }

  subjects = reading.subjects()
  for at, subject in subjects {
    invariant every other: Subject, until: Moment {
      was_read_by(first_read, other, until)
        == (was_read_by(old first_read, other, until)
          or (subjects[..at].has(other) and reading.time <= until))
    }

    if not was_read_by(first_read, subject, reading.time) { first_read[subject] = reading.time }
  }
}

// Returns the movement that overtook the reading, or none if the reading is current or is kept.
fn set_aside_by(
  reading: TimedReading,
  history: History,
  first_read: Map<Subject, Moment>,
) -> Movement? {
  claim every scan: List<TimedReading> {
    if are_first_reads(first_read, scan, history.log) {
      (result is not none) == is_set_aside(scan, history.log, reading)
    }
  }

  movement = history.log[try history.overtaker(reading)]

  // Any current reading of the slot or the pallet by then must disagree with this one. If it
  // agreed, the movement would have overtaken it too.
  is_in_doubt = reading.subjects().any(subject => was_read_by(first_read, subject, movement.time))

  if is_in_doubt { none } else { movement }
}

// If the movement doesn't fit the reading, the wrong pallet may have been shipped.
pub fn Overtaken.fits(self) -> Bool {
  match @reading.content {
    :pallet(pallet) => @movement.pallet == pallet and @movement.from == @reading.slot
    :empty => @movement.to == @reading.slot and @movement.from != @reading.slot
  }
}
