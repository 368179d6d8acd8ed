import ./warehouse { Kilograms, Place }

type Measure = Int where 1 <= it <= 4
data Measures { height: Measure, weight: Measure }

const anywhere = Place { aisle: 0, side: :left, bay: 0, level: 0 }

fn Measures.limits(self) -> Limits { Limits { height: @height, weight: Kilograms(@weight) } }

fn Measures.mover(self) -> Mover {
  Mover { pallet: "P", from: "S", place: anywhere, needs: @limits(), homes: [], is_helper: false }
}

// Each of `given` has the limits of a slot, and the needs of the pallet that holds it.
test "the reach of some pallets is what searches for them cover, when no slot is free" (
  given: List<(Measures, Measures)>,
  seekers: List<Measures>,
) {
  var allocation = Allocation {}, searched = Reached()
  for at, (size, holder) in given {
    slot = Slot { place: anywhere, limits: size.limits() }
    allocation.given[SlotId("S{at}")] = Given { slot, to: holder.mover() }
  }

  reached = allocation.reach_of(seekers.map(seeker => seeker.mover()))
  for seeker in seekers { expect not allocation.send(seeker.mover(), edit searched) }
  expect reached.least_needs.size == searched.least_needs.size
  expect reached.least_needs.all(needs => searched.least_needs.has(needs))
}
