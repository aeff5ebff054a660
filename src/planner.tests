import ./day { Schedule }
import ./drawn_gyms
import ./fans { Run }
import ./samples { Booking, Sketch }
import ./test_files { request_for }

fn planned(request: Request, remedies: [Remedy] = Remedy.all) -> Schedule {
  (suggest(request, remedies) else panic("there's a plan")).schedule
}

// This looks at the air itself, and not at what the planner thinks of it.
fn worst_ppb(request: Request, schedule: Schedule) -> Int {
  day.run(request.gym, schedule).rooms.flat_map(samples => samples.map(sample => sample.peak)).max()
    else panic("a day has a minute")
}

test "the day passes with its caps, and fails with one more person in any capped class" (
  sketch: Sketch,
  remedies: List<Remedy>,
) {
  request = sketch.request()
  schedule = planned(request, remedies + [:caps])
  expect worst_ppb(request, schedule) <= sketch.limit * 1000
  for at, class in schedule.classes {
    if class.people == request.booked.classes[at].people { continue }
    var fuller = copy schedule
    fuller.classes[at].people += 1
    expect worst_ppb(request, fuller) > sketch.limit * 1000
  }
}

test "a day that already passes is left alone" (sketch: Sketch) {
  request = sketch.request()
  if day.passes(request.gym, request.booked) { expect planned(request) == request.booked }
}

fn suggested_caps(sketch: Sketch) -> List<Int> {
  request = sketch.request()
  planned(request, [:caps]).classes.map(class => Int(class.people))
}

test "a sealed room's cap is what its volume can hold" {
  // Each person adds 270 ppm to the 400 that's there.
  sealed = Sketch { door: 0, fan: 0, bookings: [Booking {}] }
  expect suggested_caps(Sketch { ..sealed, limit: 1480 }) == [4]
  expect suggested_caps(Sketch { ..sealed, limit: 1479 }) == [3]
  expect suggested_caps(Sketch { ..sealed, studio: 40 }) == [0]
}

test "a gentle class keeps its places when the trouble is next door" {
  yoga = Booking { is_next_door: true, people: 4, effort: :light }
  places = suggested_caps(Sketch { fan: 0, bookings: [Booking { people: 25 }, yoga] })
  expect places[0] < 25 and places[1] == 4
}

test "no remedy seats fewer than caps alone, and only the allowed ones are used" (
  sketch: Sketch,
  remedies: List<Remedy>,
) {
  request = sketch.request()
  found = suggest(request, remedies)
  expect found is not none or not remedies.has(:caps)
  some(plan) = found else return
  expect plan.places_lost() <= (try suggest(request, [:caps])).places_lost()
  expect remedies.has(:caps) or plan.places_lost() == 0
  expect remedies.has(:fans) or plan.schedule.fan_starts == request.booked.fan_starts
  for at, booked in request.booked.classes {
    may_move = remedies.has(:breaks) and not booked.is_fixed
    expect may_move or plan.schedule.classes[at].start == booked.start
  }
}

test "a fan runs only around the classes that need it, in the lowest stage that will do" {
  sketch = Sketch { door: 0, fan: 900, bookings: [Booking { people: 8 }, Booking { people: 8 }] }
  var request = sketch.request()
  request.booked.classes[1].start = 720
  schedule = planned(request)
  expect schedule.classes == request.booked.classes
  runs = schedule.fan_starts[0]
  expect runs.size == 2 and runs.all(run => run.stage == 1)
  expect runs[0].from >= 610 and runs[1].from - runs[0].until >= 30
}

test "a start doesn't stop the fan just before its timer starts it again" {
  // The class is over at 10:20, and the timer starts at 10:30.
  bookings: List<Booking> = [Booking { minutes: 10, people: 14 }]
  request = Sketch { door: 0, has_timer: true, limit: 1200, bookings }.request()
  expect planned(request, [:fans]).fan_starts == [[Run { from: 610, until: 630, stage: 2 }]]
}

// Returns each stretch for which the fan stops before it starts again, as its minute and length.
fn pauses(request: Request, schedule: Schedule) -> List<(Int, Int)> {
  // With nobody in the gym, no sensor starts the fan.
  stages = day.run(request.gym, Schedule { ..schedule, classes: [] }).stages[0]
  running = List.filled_by(stages.size, minute => minute).filter(minute => stages[minute] > 0)
  var found = List<(Int, Int)>()
  for at in 1..running.size {
    stop = running[at - 1] + 1
    if running[at] > stop { found.push((stop, running[at] - stop)) }
  }

  found
}

// These reach past both ends of a sketch's day.
type StartTime = Int where 580 <= it <= 760

test "a fan only pauses for under 30 minutes where it already did" (
  sketch: Sketch,
  own_starts: List<(StartTime, samples.Minutes)>,
) {
  var request = sketch.request()
  for (from, minutes) in own_starts.first_items(3) {
    request.booked.fan_starts[0].push(Run { from, until: from + minutes, stage: 1 })
  }

  own = pauses(request, request.booked)
  for pause in pauses(request, planned(request)) { expect pause.1 >= 30 or own.has(pause) }
}

test "a fan is started ahead of a slow sensor" {
  sketch = Sketch { control: :sensors, lag: 1800, bookings: [Booking {}] }
  request = sketch.request()
  schedule = planned(request)
  sensor_start = 600 + try day.run(request.gym, request.booked).stages[0].find(1)
  expect schedule.classes == request.booked.classes
  expect schedule.fan_starts[0][0].from < sensor_start
}

test "the manager's own fan starts are kept, even if they aren't needed" (sketch: Sketch) {
  var request = sketch.request()
  own = Run { from: 600, until: 605, stage: 1 }
  request.booked.fan_starts[0].push(own)
  expect planned(request).fan_starts[0][0] == own
}

// Either class passes by itself with the fan on, but the second needs the first's air to clear.
fn back_to_back(is_first_fixed: Bool, is_second_fixed: Bool) -> Request {
  bookings: List<Booking> = [
    Booking { is_fixed: is_first_fixed },
    Booking { is_fixed: is_second_fixed },
  ]
  var request = Sketch { door: 0, limit: 1950, bookings }.request()
  request.booked.fan_starts[0].push(Run { from: 600, until: 750, stage: 1 })
  for edit class in request.booked.classes { class.start += 20 }
  request
}

fn starts(schedule: Schedule) -> List<Int> { schedule.classes.map(class => Int(class.start)) }

test "the shortest break that will do is made, by moving whichever class isn't fixed" {
  // At 3 air changes an hour, a class adds 1,398 ppm and keeps 22% of what it started with. That
  // has to be under 680 ppm to fit the 1,550 that's allowed, which takes 14.4 minutes.
  expect starts(planned(back_to_back(true, false), [:breaks])) == [630, 675]
  expect starts(planned(back_to_back(false, true), [:breaks])) == [615, 660]
}

test "of the single moves past another class that seat everyone, the shortest is made" {
  // A short class sits between two fixed ones. It adds 1,275 ppm, and the first class leaves 312 in
  // its peak at 11:00, or 243 at 11:05. There's room for 1,550.
  bookings: List<Booking> = [
    Booking { is_fixed: true },
    Booking { minutes: 10, people: 18 },
    Booking { minutes: 10, people: 0, is_fixed: true },
  ]

  var request = Sketch { door: 0, limit: 1950, bookings }.request(max_move: 120)
  request.booked.fan_starts[0].push(Run { from: 600, until: 750, stage: 1 })
  expect starts(planned(request, [:breaks])) == [610, 665, 650]
}

test "two fixed classes can only be capped" {
  request = back_to_back(true, true)
  expect suggest(request, [:breaks]) is none
  schedule = planned(request, [:breaks, :caps])
  expect starts(schedule) == [630, 660]

  // The first class leaves 312 ppm in the second's peak, and so air for 8.86 people.
  expect schedule.classes.map(class => Int(class.people)) == [10, 8]
}

test "a class isn't moved if a fan will do" {
  request = back_to_back(false, false)
  expect planned(request).classes == request.booked.classes
}

test "a capped class isn't left to a sensor" {
  sketch = Sketch { control: :sensors, lag: 0, bookings: [Booking { people: 25 }] }
  schedule = planned(sketch.request(), [:fans, :caps])
  expect schedule.classes[0].people < 25
  expect schedule.fan_starts[0].any(run => run.from <= 610 and run.until >= 640 and run.stage == 2)
}

fn is_one_short(request: Request, schedule: Schedule) -> Bool {
  List.filled_by(schedule.classes.size, at => at).any(at => {
    people = schedule.classes[at].people + 1
    people <= request.booked.classes[at].people
      and day.passes(request.gym, schedule.with_people(at, people))
  })
}

test "with clocks, any gym file gets the plan without them, widened, unless that breaks a rule" (
  seed: u64,
  without: Set<Remedy>,
) {
  set_time_limit(120s)
  var written = drawn_gyms.draw_clocked(seed)
  request = request_for(written, max_move: 15)
  for edit fan in written.fans { fan.clock_step_minutes = none }
  unclocked = request_for(written, max_move: 15)
  remedies =
    Remedy.all.filter(remedy => remedy is :fans or not (remedy is :rooms or without.has(remedy)))
  exact = suggest(unclocked, remedies) else return

  // A clock never costs the whole plan.
  schedule = planned(request, remedies)
  expect worst_ppb(request, schedule) <= request.gym.limit_ppm * 1000
  expect not is_one_short(request, schedule)
  for at, fan in request.gym.building.fans {
    own = request.booked.fan_starts[at]
    step = fan.clock_step else 1
    expect schedule.fan_starts[at][..own.size] == own
    expect schedule.fan_starts[at][own.size..].all(
      run => run.from % step == 0 and run.until % step == 0
    )
  }

  wide = time_clocks.widen_added(request, exact.schedule)
  var plan = Plan.of(request, wide) else return
  expect schedule.fan_starts == wide.fan_starts and starts(schedule) == starts(wide)
  if not caps.restore_places(edit plan) and not trades.make_all(edit plan) {
    expect schedule == wide
  }
}

// Returns the day with each one class at each other time that it may have.
fn single_moves(request: Request) -> List<Schedule> {
  var found = List<Schedule>()
  for at, class in request.booked.classes {
    for start in class.start % 5..request.gym.hours.closes by 5 {
      var moved = request.booked
      moved.classes[at].start = start
      if start != class.start and request.allows(moved.classes) { found.push(moved) }
    }
  }

  found
}

// Sets a limit at which only the best of those moves will do.
fn check_best_move(take request: Request, without: Set<Remedy>) {
  least_ppb = single_moves(request).map(moved => worst_ppb(request, moved)).min() else return
  request.gym.limit_ppm = least_ppb / 1000 + 1
  remedies = Remedy.all.filter(remedy => remedy is :breaks or not without.has(remedy))
  expect suggest(request, remedies) is some(plan) and plan.places_lost() == 0
}

type Reach = Int where 0 <= it <= 150

test "nobody is turned away if moving one class would seat everyone" (
  sketch: Sketch,
  bookings: [Booking; 3],
  without: Set<Remedy>,
) {
  set_time_limit(120s)
  request = Sketch { ..sketch, bookings: copy bookings[..] }.request(max_move: 120)
  check_best_move(request, without)
}

test "nobody is turned away if one move would seat everyone, with instructors, rooms and clocks" (
  seed: u64,
  max_move: Reach,
  without: Set<Remedy>,
) {
  set_time_limit(120s)
  check_best_move(request_for(drawn_gyms.draw_clocked(seed), max_move), without)
}
