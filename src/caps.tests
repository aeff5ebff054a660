import ./drawn_gyms
import ./loading
import ./samples { Booking, Sketch }
import ./gym_file

test "with timers, every turnout below a cap passes too" (sketch: Sketch) {
  request = Request {
    gym: Sketch { ..sketch, control: :timers }.gym(),
    booked: sketch.schedule(),
    max_move: 0,
  }

  plan = cut_until_passing(request, request.booked)
  for at, class in plan.schedule.classes {
    for people in 0..class.people {
      expect day.passes(request.gym, plan.schedule.with_people(at, people))
    }
  }
}

test "with timers, so does any mix of smaller turnouts, in any gym file" (seed: u64, absent: [u8]) {
  (gym, booked) = loading.load(gym_file.GymFile { ..drawn_gyms.draw(seed), control: :timers })
  request = Request { gym, booked, max_move: 0 }
  var schedule = cut_until_passing(request, booked).schedule
  for at, count in absent.first_items(booked.classes.size) {
    schedule.classes[at].people -= Int(count) % (schedule.classes[at].people + 1)
  }

  expect day.passes(gym, schedule)
}

test "with sensors, a turnout that's too small to start the fan is found" {
  // Two people take the studio past 800 ppm, so the fan clears it. One leaves it at 670, with a
  // sensor that's then too slow for the next class.
  sketch = Sketch {
    door: 0,
    control: :sensors,
    limit: 1300,
    bookings: [Booking { people: 2 }, Booking { people: 10, gap: 15, minutes: 10 }],
  }

  request = Request { gym: sketch.gym(), booked: sketch.schedule(), max_move: 0 }
  expect failing_turnouts(try Plan.of(request, request.booked), 0) == [1]
}

test "of several turnouts that fail, all are found" {
  // Each resting person adds 45 ppm, so it takes ten to start the fan in time to clear the studio.
  // One or none leave little enough that it needn't.
  first = Booking { people: 12, effort: :resting }
  bookings: List<Booking> = [first, Booking { people: 10, gap: 15, minutes: 10 }]
  sketch = Sketch { door: 0, control: :sensors, limit: 1300, bookings }
  request = Request { gym: sketch.gym(), booked: sketch.schedule(), max_move: 0 }
  failing = List
    .filled_by(12, people => people)
    .filter(people => not day.passes(request.gym, request.booked.with_people(0, people)))
  expect failing == [2, 3, 4, 5, 6, 7, 8, 9]
  expect failing_turnouts(try Plan.of(request, request.booked), 0) == failing
}

test "no loss is likely just if the day passes" (seed: u64) {
  (gym, booked) = loading.load(drawn_gyms.draw(seed))
  expect (likely_loss(gym, booked) == 0) == day.passes(gym, booked)
}
