import ./drawn_gyms
import ./loading
import ./measures
import ./samples { Booking, Sketch }

test "a sealed room is only hopeless past the limit" {
  // Ten people add 2,700 ppm to the 400 that's there.
  sketch = Sketch { door: 0, fan: 0, bookings: [Booking {}] }
  class = sketch.schedule().classes[0]
  expect not is_hopeless(Gym { ..sketch.gym(), limit_ppm: 3100 }, class)
  expect is_hopeless(Gym { ..sketch.gym(), limit_ppm: 3099 }, class)
}

test "a class is only hopeless if it fails with the fan in its top stage" {
  // At 6 air changes an hour, each person adds 86 ppm, and there's room for 1,100.
  (people, is_too_many) = each((12, false), (13, true))
  sketch = Sketch { door: 0, bookings: [Booking { people }] }
  expect is_hopeless(sketch.gym(), sketch.schedule().classes[0]) == is_too_many
}

test "no limit that a day keeps makes one of its classes hopeless" (seed: u64) {
  (gym, schedule) = loading.load(drawn_gyms.draw(seed))
  outcome = day.run(gym, schedule)
  for class in schedule.classes {
    limit_ppm = measures.peak_ppm(outcome.rooms[class.room])
    expect not is_hopeless(Gym { ..gym, limit_ppm }, class)
  }
}
