import ./samples { Booking, Sketch }

test "a cap comes with a warning if a smaller turnout fails" {
  bookings: List<Booking> = [Booking { people: 9 }, Booking { people: 10, gap: 15, minutes: 10 }]
  sketch = Sketch { door: 0, control: :sensors, limit: 1300, bookings }
  request = plan.Request { gym: sketch.gym(), booked: sketch.schedule(), max_move: 0 }
  capped = try Plan.of(request, caps.with_people(request.booked, 0, 2))
  expect cap_lines(capped) == [
    `Limit "Class 1" at 10:10 to 2, down from 9.`,
    "  Careful: with a turnout of 1, the fans react differently and the day fails.",
  ]
}
