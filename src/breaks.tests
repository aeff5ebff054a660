import ./samples { Booking, Sketch }

// Classes of 30 minutes at 10:10, 10:45 and 11:27, and one next door at 10:10.
fn starts_after(at: Size, minutes: Int) -> List<Int>? {
  bookings: List<Booking> = [
    Booking {},
    Booking { gap: 5 },
    Booking { gap: 12 },
    Booking { is_next_door: true },
  ]
  moved = try pushed(Sketch { bookings }.schedule().classes, at, minutes)
  moved.map(class => Int(class.start))
}

test "a class pushes only those that it runs into, by whole steps" {
  expect starts_after(0, 5) == [615, 645, 687, 610]
  expect starts_after(0, 20) == [630, 660, 692, 610]
  expect starts_after(2, -20) == [605, 635, 667, 610]
  expect starts_after(2, -650) is none
}
