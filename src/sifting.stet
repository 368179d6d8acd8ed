// Sets aside the readings that movements have overtaken, since the records have moved on from them.
import ./movements { History, Movement, Subject, TimedReading }
import ./racks { Reading }
import ./warehouse { SlotId }

pub data Overtaken { reading: TimedReading, movement: Movement }

// The slots whose readings were all set aside, each with its latest one.
pub type OvertakenSlots = Map<SlotId, Overtaken>

pub data Sifted { remaining: List<Reading>, overtaken: OvertakenSlots }

pub fn sift(scan: [TimedReading], history: History) -> Sifted {
  first_read = earliest_current(scan, history)
  var remaining = List<Reading>(), overtaken = OvertakenSlots()
  for reading in scan {
    match set_aside_by(reading, history, first_read) {
      none => remaining.push((reading.slot, reading.content))
      some(movement) => {
        if overtaken.get(reading.slot) is some(latest) and latest.reading.time > reading.time {
          continue
        }

        overtaken[reading.slot] = Overtaken { reading, movement }
      }
    }
  }

  for (slot, _) in remaining { overtaken.swap_remove(slot) }

  Sifted { remaining, overtaken }
}

// Returns the time of the earliest current reading of each slot and pallet that has one.
fn earliest_current(scan: [TimedReading], history: History) -> Map<Subject, Moment> {
  var first_read = Map<Subject, Moment>()
  for reading in scan {
    if history.overtaker(reading) is not none { continue }
    for subject in reading.subjects() {
      first_read[subject] = min(first_read.get(subject) else reading.time, reading.time)
    }
  }

  first_read
}

// Returns the movement that overtook the reading, or none if the reading is current or is kept.
fn set_aside_by(
  reading: TimedReading,
  history: History,
  first_read: Map<Subject, Moment>,
) -> Movement? {
  movement = history.log[try history.overtaker(reading)]

  // Any current reading of the slot or the pallet by then must disagree with this one. If it
  // agreed, the movement would have overtaken it too.
  is_in_doubt = reading.subjects().any(subject => {
    first_read.get(subject) is some(time) and time <= movement.time
  })

  if is_in_doubt { none } else { movement }
}

// If the movement doesn't fit the reading, the wrong pallet may have been shipped.
pub fn Overtaken.fits(self) -> Bool {
  match @reading.content {
    :pallet(pallet) => @movement.pallet == pallet and @movement.from == @reading.slot
    :empty => @movement.to == @reading.slot and @movement.from != @reading.slot
  }
}
