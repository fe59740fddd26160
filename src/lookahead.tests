type Small = Int where 0 <= it <= 30

test "braking for the end begins several segments before it" {
  short = Stretch { max_entry: 100, max_cruise: 100, max_change: 30 }
  planned = ramps([Stretch { ..short, max_change: 1000 }, short, short, short])
  expect planned.map(ramp => (ramp.entry, ramp.peak, ramp.exit))
    == [(0, 100, 90), (90, 90, 60), (60, 60, 30), (30, 30, 0)]
}

test "a segment that's too short for its feed peaks halfway" {
  expect ramps([Stretch { max_entry: 0, max_cruise: 100, max_change: 60 }])
    == [Ramp { entry: 0, peak: 30, exit: 0 }]
}

test "each joint is as fast as the limits at all the joints allow" (
  limits: [(Small, Small, Small)],
) {
  stretches = limits.map(((max_entry, max_cruise, max_change)) => {
    Stretch { max_entry, max_cruise, max_change }
  })

  for here, ramp in ramps(stretches) {
    var fastest = Int.max_value()
    for there in 0..=stretches.size {
      limit = if there == 0 or there == stretches.size {
        0
      } else {
        cruise = min(stretches[there - 1].max_cruise, stretches[there].max_cruise)
        min(stretches[there].max_entry, cruise)
      }

      between = stretches[min(here, there)..max(here, there)]
      fastest = min(fastest, limit + between.sum(stretch => stretch.max_change))
    }

    expect ramp.entry == fastest
  }
}
