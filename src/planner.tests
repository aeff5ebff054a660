import ./samples { Booking, Sketch }
import ./day

fn Sketch.request(self) -> Request { Request { gym: @gym(), booked: @schedule(), max_move: 20 } }

// This looks at the air itself, and not at what the planner thinks of it.
fn worst_ppb(request: Request, schedule: day.Schedule) -> Int {
  day.run(request.gym, schedule).rooms.flat_map(samples => samples.map(sample => sample.peak)).max()
    else panic("a day has a minute")
}

test "the day passes with its caps, and fails with one more person in any capped class" (
  sketch: Sketch,
) {
  request = sketch.request()
  schedule = suggest(request).schedule
  expect worst_ppb(request, schedule) <= sketch.limit * 1000
  for at, class in schedule.classes {
    if class.people == request.booked.classes[at].people { continue }
    var fuller = copy schedule
    fuller.classes[at].people += 1
    expect worst_ppb(request, fuller) > sketch.limit * 1000
  }
}

test "a day that already passes is left alone" (sketch: Sketch) {
  request = sketch.request()
  if day.passes(request.gym, request.booked) { expect suggest(request).schedule == request.booked }
}

fn suggested_caps(sketch: Sketch) -> List<Int> {
  request = sketch.request()
  suggest(request).schedule.classes.map(class => Int(class.people))
}

test "a sealed room's cap is what its volume can hold" {
  // Each person adds 270 ppm to the 400 that's there.
  sealed = Sketch { door: 0, fan: 0, bookings: [Booking {}] }
  expect suggested_caps(Sketch { ..sealed, limit: 1480 }) == [4]
  expect suggested_caps(Sketch { ..sealed, limit: 1479 }) == [3]
  expect suggested_caps(Sketch { ..sealed, studio: 40 }) == [0]
}

test "a gentle class keeps its places when the trouble is next door" {
  yoga = Booking { is_next_door: true, people: 4, effort: :light }
  places = suggested_caps(Sketch { fan: 0, bookings: [Booking { people: 25 }, yoga] })
  expect places[0] < 25 and places[1] == 4
}
