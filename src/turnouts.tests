import ./samples { Booking, Sketch }

test "with sensors, a turnout that's too small to start the fan is found" {
  // Two people take the studio past 800 ppm, so the fan clears it. One leaves it at 670, with a
  // sensor that's then too slow for the next class.
  sketch = Sketch {
    door: 0,
    control: :sensors,
    limit: 1300,
    bookings: [Booking { people: 2 }, Booking { people: 10, gap: 15, minutes: 10 }],
  }

  request = sketch.request(max_move: 0)
  expect failing_turnouts(try Plan.of(request, request.booked), 0) == [1]
}

test "of several turnouts that fail, all are found" {
  // Each resting person adds 45 ppm, so it takes ten to start the fan in time to clear the studio.
  // One or none leave little enough that it needn't.
  first = Booking { people: 12, effort: :resting }
  bookings: List<Booking> = [first, Booking { people: 10, gap: 15, minutes: 10 }]
  sketch = Sketch { door: 0, control: :sensors, limit: 1300, bookings }
  request = sketch.request(max_move: 0)
  failing = List
    .filled_by(12, people => people)
    .filter(people => not day.passes(request.gym, request.booked.with_people(0, people)))
  expect failing == [2, 3, 4, 5, 6, 7, 8, 9]
  expect failing_turnouts(try Plan.of(request, request.booked), 0) == failing
}
