import ./samples { Booking, Sketch }

// A fixed class at 10:10 and a movable one at 10:50, each of 30 minutes, which only just pass.
fn two_classes() -> Request {
  sketch = Sketch {
    door: 0,
    limit: 2560,
    bookings: [Booking { people: 4, is_fixed: true }, Booking { people: 4, gap: 10 }],
  }

  sketch.request(max_move: 15)
}

fn is_adopted(change: fn(edit List<Class>)) -> Bool {
  request = two_classes()
  var plan = Plan.of(request, request.booked) else panic("the booking passes")
  var proposal = request.booked
  change(edit proposal.classes)
  plan.adopt(proposal)
}

test "a plan may move a class a little, or cap one, even a fixed one" {
  expect is_adopted(classes => classes[1].start += 15)
  expect is_adopted(classes => classes[1].start -= 10)
  expect is_adopted(classes => classes[0].people = 3)
}

test "a plan can't move a fixed class, or take any class too far, drop, shorten, ease or enlarge it" {
  expect not is_adopted(classes => classes[0].start -= 1)
  expect not is_adopted(classes => classes[1].start += 16)
  expect not is_adopted(classes => classes[1].start -= 11)
  expect not is_adopted(classes => classes[1].minutes -= 1)
  expect not is_adopted(classes => classes[1].effort = :light)
  expect not is_adopted(classes => classes.truncate(1))
  expect not is_adopted(classes => {
    classes[0].people = 0
    classes[1].people = 5
  })
}

fn are_starts_adopted(starts: [List<Run>], own: Run) -> Bool {
  var request = two_classes()
  request.booked.fan_starts[0].push(own)
  var plan = Plan.of(request, request.booked) else panic("the booking passes")
  plan.adopt(Schedule { classes: copy request.booked.classes, fan_starts: copy starts })
}

test "a plan may only add fan starts, and only ones that the fan can make" {
  own = Run { from: 600, until: 605, stage: 1 }
  added = Run { from: 610, until: 640, stage: 2 }
  expect are_starts_adopted([[own, added]], own)
  expect not are_starts_adopted([[added]], own)
  expect not are_starts_adopted([[]], own)
  expect not are_starts_adopted([[own], []], own)
  expect not are_starts_adopted([[own, Run { ..added, stage: each(0, 3) }]], own)
  expect not are_starts_adopted([[own, Run { ..added, until: 610 }]], own)
}

test "an added start has to be on its clock's marks, and the manager's own needn't be" {
  own = Run { from: 601, until: 607, stage: 1 }
  var request = Sketch {}.request(max_move: 0)
  request.gym = Sketch {}.gym_with_clock(20)
  request.booked.fan_starts = [[own]]
  (from, until) = (each(620, 630), each(660, 675))
  schedule = Schedule { classes: [], fan_starts: [[own, Run { from, until, stage: 1 }]] }
  expect (Plan.of(request, schedule) is not none) == (from == 620 and until == 660)
}

test "a day that's over the limit isn't a plan" {
  var request = two_classes()
  request.gym.limit_ppm -= 1
  expect Plan.of(request, request.booked) is none
}

// Takes a second class that's booked this long after the first, and tries it at another distance.
fn allows_gap(second: Booking, instructor: Text?, gap: Int) -> Bool {
  var request = Sketch { bookings: [Booking {}, second] }.request(max_move: 30)
  request.gym.changeover = 10
  edit booked = request.booked
  booked.classes[1].start = 640 + second.gap
  for edit class in booked.classes { class.instructor = instructor }
  var classes = copy request.booked.classes
  classes[1].start = 640 + gap
  request.allows(classes)
}

test "a shared room or instructor gets the changeover, or as much of it as was booked" {
  (is_next_door, instructor) = each<(Bool, Text?)>((false, none), (true, "ana"))
  (gap, least) = each((15, 10), (10, 10), (3, 3), (0, 0))
  expect allows_gap(Booking { is_next_door, gap }, instructor, least)
  expect not allows_gap(Booking { is_next_door, gap }, instructor, least - 1)
}

test "classes that share nothing need no changeover" {
  expect allows_gap(Booking { is_next_door: true, gap: 15 }, none, each(0, -10))
}

test "a class may only change to a listed room, and only if it isn't fixed" {
  (at, is_listed) = (each(0, 1), each(false, true))
  var request = two_classes()
  request.booked.classes[at].usable_rooms = [true, is_listed]
  var classes = copy request.booked.classes
  classes[at].room = 1
  expect request.allows(classes) == (at == 1 and is_listed)
  classes[at].room = 2
  expect not request.allows(classes)
}

test "classes that only come to share a room need the whole changeover, unless they shared an instructor" {
  instructor = each<Text?>(none, "ana")
  var request =
    Sketch { bookings: [Booking {}, Booking { is_next_door: true }] }.request(max_move: 30)
  request.gym.changeover = 10
  edit booked = request.booked
  booked.classes[1] = Class { ..booked.classes[1], start: 645, usable_rooms: [true, true] }
  for edit class in booked.classes { class.instructor = instructor }
  var classes = copy request.booked.classes
  classes[1].room = 0
  expect request.allows(classes) == (instructor is not none)
  classes[1].start = 650
  expect request.allows(classes)
}
