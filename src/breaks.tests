import ./fans { Run }
import ./samples { Booking, Sketch }

// Classes of 30 minutes at 10:10, 10:45 and 11:27, and one next door at 10:10. `taught` has those
// that share an instructor.
fn starts_after(
  at: Size,
  minutes: Int,
  changeover: timetable.Changeover = 0,
  taught: [Int] = [],
) -> List<Int>? {
  bookings: List<Booking> = [
    Booking {},
    Booking { gap: 5 },
    Booking { gap: 12 },
    Booking { is_next_door: true },
  ]
  var request = Sketch { bookings }.request(max_move: 0)
  request.gym.changeover = changeover
  for class in taught { request.booked.classes[class].instructor = "ana" }
  moved = try pushed(request, request.booked.classes, at, minutes, minutes.sign())
  moved.map(class => Int(class.start))
}

test "a class pushes only those that it runs into, by whole steps" {
  expect starts_after(0, 5) == [615, 645, 687, 610]
  expect starts_after(0, 20) == [630, 660, 692, 610]
  expect starts_after(2, -20) == [605, 635, 667, 610]
  expect starts_after(2, -650) is none
}

test "a push keeps the changeover, or the shorter gap that was booked" {
  expect starts_after(0, 5, changeover: 10) == [615, 650, 692, 610]
  expect starts_after(2, -2, changeover: 10) == [610, 645, 685, 610]
  expect starts_after(2, -5, changeover: 10) == [605, 640, 682, 610]
}

test "a push passes from an instructor to a room, and from a room to an instructor" {
  expect starts_after(3, 20, taught: [1, 3]) == [610, 660, 692, 630]
  expect starts_after(2, -20, taught: [1, 3]) == [605, 635, 667, 605]
}

test "a trade that one undone move opens is made before the next move is undone" {
  // Back to back, these seat 10 and 8. A break of 15 minutes seats them all.
  sketch = Sketch { door: 0, limit: 1950, bookings: [Booking {}, Booking {}] }
  var request = sketch.request(max_move: 15)
  request.booked.fan_starts[0].push(Run { from: 600, until: 750, stage: 1 })
  var schedule = request.booked
  for edit class in schedule.classes { class.start += 15 }
  schedule.classes[1].people = 8
  var plan = try Plan.of(request, schedule)
  expect undo_moves(edit plan)
  expect plan.schedule.classes.map(class => (Int(class.start), Int(class.people)))
    == [(610, 10), (655, 10)]
}
