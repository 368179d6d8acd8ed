const limits = Limits { height: 1500, weight: 800 }

test "a pallet that is exactly at both limits fits" {
  load = Load { height: 1500, weight: 800 }
  expect load.fits(limits) and not load.exceeds(limits)
}

test "a millimeter or a gram over a limit is too much" {
  load = each(Load { height: 1501, weight: 800 }, Load { height: 1500, weight: 800.001 })
  expect load.exceeds(limits) and not load.fits(limits)
}

test "a pallet that lacks a measure isn't known to fit or to be too much" {
  load = each(Load { height: none, weight: 1 }, Load { height: 1, weight: none })
  expect not load.fits(limits) and not load.exceeds(limits)
}

test "one measure is enough to show that a pallet is too much" {
  expect Load { height: none, weight: 900 }.exceeds(limits)
  expect Load { height: 1600, weight: none }.exceeds(limits)
}

test "any pallet is too much for a slot with either limit at 0" {
  closed = each(Limits { ..limits, height: 0 }, Limits { ..limits, weight: 0 })
  for height in [none, some(1)] {
    for weight in [none, some(Kilograms(1))] {
      load = Load { height, weight }
      expect load.exceeds(closed) and not load.fits(closed)
    }
  }
}
