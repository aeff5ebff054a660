import ./samples { Booking, Sketch }

test "with timers, every turnout below a cap passes too" (sketch: Sketch) {
  request = Request {
    gym: Sketch { ..sketch, control: :timers }.gym(),
    booked: sketch.schedule(),
    max_move: 0,
  }

  plan = cut_until_passing(request, request.booked)
  for at, class in plan.schedule.classes {
    for people in 0..class.people {
      expect day.passes(request.gym, with_people(plan.schedule, at, people))
    }
  }
}

test "with sensors, a turnout that's too small to start the fan is found" {
  // Two people take the studio past 800 ppm, so the fan clears it. One leaves it at 670, with a
  // sensor that's then too slow for the next class.
  sketch = Sketch {
    door: 0,
    control: :sensors,
    limit: 1300,
    bookings: [Booking { people: 2 }, Booking { people: 10, gap: 15, minutes: 10 }],
  }

  request = Request { gym: sketch.gym(), booked: sketch.schedule(), max_move: 0 }
  expect failing_turnout(try Plan.of(request, request.booked), 0) == 1
}
