// The stock system's log of the pallets that were moved while the racks were being counted.
import ./racks { Content }
import ./warehouse { PalletId, SlotId }

// One row of the log. `from` or `to` is none if it's outside the racks.
pub data Movement { time: Moment, pallet: PalletId, from: SlotId?, to: SlotId? }

pub data TimedReading { time: Moment, slot: SlotId, content: Content }

// Something that a movement or a reading can name.
pub type Subject = slot(SlotId) | pallet(PalletId)

pub fn TimedReading.subjects(self) -> List<Subject> {
  claim every subject: Subject { result.has(subject) == is_about(self, subject) }

  if @content is :pallet(pallet) { [:slot(@slot), :pallet(pallet)] } else { [:slot(@slot)] }
}

pub spec fn is_about(reading: TimedReading, subject: Subject) -> Bool {
  match subject {
    :slot(slot) => reading.slot == slot
    :pallet(pallet) => reading.content == :pallet(pallet)
  }
}

spec fn names(movement: Movement, subject: Subject) -> Bool {
  match subject {
    :slot(slot) => movement.from == slot or movement.to == slot
    :pallet(pallet) => movement.pallet == pallet
  }
}

pub spec fn can_overtake(movement: Movement, reading: TimedReading) -> Bool {
  movement.time >= reading.time
    and (movement.from == reading.slot
      or movement.to == reading.slot
      or reading.content == :pallet(movement.pallet))
}

pub spec fn is_current(log: [Movement], reading: TimedReading) -> Bool {
  every movement in log { not can_overtake(movement, reading) }
}

// Of the movements that could overtake the reading, this row is the first by time, and then by row.
pub spec fn is_overtaken_by(log: [Movement], reading: TimedReading, row: Int) -> Bool {
  0 <= row < log.size and can_overtake(log[row], reading) and every other, movement in log {
    if can_overtake(movement, reading) {
      log[row].time < movement.time or (log[row].time == movement.time and row <= other)
    }
  }
}

pub proof fn some_movement_is_first(log: [Movement], reading: TimedReading) {
  claim is_current(log, reading) or any row, _ in log { is_overtaken_by(log, reading, row) }

  if log.size > 0 { some_movement_is_first(log[..log.size - 1], reading) }
}

// A movement's time and row. These sort into the order in which the movements were made.
type Turn = (Moment, Size)

spec fn is_turn_of(log: [Movement], subject: Subject, turn: Turn) -> Bool {
  turn.1 < log.size and log[turn.1].time == turn.0 and names(log[turn.1], subject)
}

type Turns = Map<Subject, List<Turn>>

spec fn lists(turns: Turns, subject: Subject, turn: Turn) -> Bool {
  turns.get(subject) is some(of_subject) and of_subject.has(turn)
}

// The log, with the turns of each slot and pallet in order, so that they can be searched.
pub type History { pub readonly log: List<Movement>, turns: Turns }
  claim every subject: Subject, turn: Turn {
    lists(@turns, subject, turn) == is_turn_of(@log, subject, turn)
  }
  claim every _, turns in @turns { turns.is_sorted() }

pub fn History.new(take log: List<Movement>) -> History {
  claim result.log == log

  var turns = turns_in(log)
  for _, edit of_subject in turns { of_subject.sort() }

  History { log, turns }
}

fn turns_in(log: [Movement]) -> Turns {
  claim every subject: Subject, turn: Turn {
    lists(result, subject, turn) == is_turn_of(log, subject, turn)
  }

  var turns = Turns()
  for row, movement in log {
    turn: Turn = (movement.time, row)
    add_turn(edit turns, :pallet(movement.pallet), turn)
    if movement.from is some(slot) { add_turn(edit turns, :slot(slot), turn) }
    if movement.to is some(slot) { add_turn(edit turns, :slot(slot), turn) }
  }

  turns
}

fn add_turn(edit turns: Turns, subject: Subject, turn: Turn) {
  claim every other: Subject, listed: Turn {
    lists(turns, other, listed)
      == (lists(old turns, other, listed) or (other == subject and listed == turn))
  }

  turns.get_or_insert(subject, []).push(turn)
}

// Returns the row of the movement that overtook the reading, or none if the reading is current.
pub fn History.overtaker(self, reading: TimedReading) -> Size? {
  claim if result is some(row) {
    is_overtaken_by(@log, reading, row)
  } else {
    is_current(@log, reading)
  }

  turns = reading.subjects().filter_map(subject => @next_turn(subject, reading.time))
  (try turns.min()).1
}

fn History.next_turn(self, subject: Subject, since: Moment) -> Turn? {
  claim if result is some(next) { is_turn_of(@log, subject, next) and next.0 >= since }
  claim every row, movement in @log {
    if names(movement, subject) and movement.time >= since {
      result is some(next) and next <= (movement.time, row)
    }
  }

  prove every row, movement in @log {
    if names(movement, subject) { lists(@turns, subject, (movement.time, row)) }
  }

  turns = try @turns.get(subject)
  turns.get(turns.partition_point(turn => turn.0 < since))
}
