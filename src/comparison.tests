import ./samples { Booking, Sketch }

test "energy is each stage's watts for as long as it runs" {
  sketch = Sketch { has_timer: true }
  var schedule = sketch.schedule()
  schedule.fan_starts[0].push(fans.Run { from: 680, until: 700, stage: 2 })
  gym = sketch.gym()
  expect totals(gym, schedule, day.run(gym, schedule)).watt_minutes == 50 * 100 + 20 * 400
}

test "person-minutes count those in a class while it's over the limit" {
  // The air rises by 90 ppm a minute from 400, so it crosses 1,500 in the 13th of 30 minutes.
  sketch = Sketch { door: 0, bookings: [Booking {}] }
  outcome = day.run(sketch.gym(), sketch.schedule())
  expect totals(sketch.gym(), sketch.schedule(), outcome).stale_person_minutes == 10 * 18
}

fn total(stale_person_minutes: Int, watt_minutes: Int) -> Totals {
  Totals { stale_person_minutes, watt_minutes, is_within_limit: stale_person_minutes == 0 }
}

test "the air decides before the energy does" {
  expect verdict(total(0, 9), total(1, 1)).starts_with("Only timers")
  expect verdict(total(1, 1), total(0, 9)).starts_with("Only sensors")
  expect verdict(total(0, 1), total(0, 9)).ends_with("timers use less energy.")
  expect verdict(total(0, 1), total(0, 1)) == "Both keep the day within the limit."
  expect verdict(total(2, 1), total(1, 9)).ends_with("less time over it with sensors.")
  expect verdict(total(2, 1), total(2, 9)) == "Neither keeps the day within the limit."
}
