import ./drawn_gyms
import ./gym_file { GymFile, Time }
import ./loading
import ./samples { Booking, Sketch }

test "energy is each stage's watts for as long as it runs" {
  sketch = Sketch { has_timer: true }
  var schedule = sketch.schedule()
  schedule.fan_starts[0].push(fans.Run { from: 680, until: 700, stage: 2 })
  gym = sketch.gym()
  expect totals(gym, schedule, day.run(gym, schedule)).watt_minutes == 50 * 100 + 20 * 400
}

test "person-minutes count those in a class while it's over the limit" {
  // The air rises by 90 ppm a minute from 400, so it crosses 1,500 in the 13th of 30 minutes.
  sketch = Sketch { door: 0, bookings: [Booking {}] }
  outcome = day.run(sketch.gym(), sketch.schedule())
  expect totals(sketch.gym(), sketch.schedule(), outcome).stale_person_minutes == 10 * 18
}

fn total(stale_person_minutes: Int, watt_minutes: Int) -> Totals {
  Totals {
    stale_person_minutes,
    minutes_on: [],
    watt_minutes,
    is_within_limit: stale_person_minutes == 0,
  }
}

test "the air decides before the energy does" {
  expect verdict(total(0, 9), total(1, 1)).starts_with("Only timers")
  expect verdict(total(1, 1), total(0, 9)).starts_with("Only sensors")
  expect verdict(total(0, 1), total(0, 9)).ends_with("timers use less energy.")
  expect verdict(total(0, 1), total(0, 1)) == "Both keep the day within the limit."
  expect verdict(total(2, 1), total(1, 9)).ends_with("less time over it with sensors.")
  expect verdict(total(2, 1), total(2, 9)) == "Neither keeps the day within the limit."
}

// Returns the figures for timers and for sensors, from the row that has this label.
fn figures(printed: Str, label: Str) -> List<Text> {
  line = printed.lines().first_where(line => line.starts_with(label)) else panic("it has a row")
  line[label.size..].words().map(word => copy word)
}

test "for any gym file, the fans' figures are for 24 hours and the air's are for opening hours" (
  seed: u64,
) {
  written = drawn_gyms.draw(seed)
  (gym, schedule) = loading.load(written)
  printed = describe(gym, schedule)
  var energies = List<Int>(), both_pass = true
  for column, control in Control.all {
    file = GymFile { ..copy written, control }
    always_open = GymFile { ..copy file, opens: Time { minute: 0 }, closes: Time { minute: 1440 } }
    var watt_minutes = 0
    for at, stages in day.run(loading.load(always_open).0, schedule).stages {
      fan = file.fans[at]
      running = stages.filter(stage => stage > 0)
      expect figures(printed, "{fan.name}: minutes on")[column] == "{running.size}"
      watt_minutes += running.sum(stage => Int(fan.stages[stage - 1].watts))
    }

    kwh = try figures(printed, "Fan energy, kWh")[column].to_float()
    expect ((kwh * 60_000.0).round() - F64(watt_minutes)).abs() <= 300.0
    energies.push(watt_minutes)

    open = day.run(loading.load(file).0, schedule)
    for at, samples in open.rooms {
      expect figures(printed, "{file.rooms[at].name}: peak ppm")[column]
        == "{measures.peak_ppm(samples)}"
    }

    both_pass = both_pass and open.is_within(file.limit_ppm)
  }

  expect printed.contains("Both keep") == both_pass
  expect printed.contains("timers use less") == (both_pass and energies[0] < energies[1])
  expect printed.contains("sensors use less") == (both_pass and energies[1] < energies[0])
}
