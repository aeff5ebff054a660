import ./drawn_gyms
import ./loading
import ./samples { Booking, Sketch }

fn Sketch.run(self) -> Day { run(@gym(), @schedule()) }

// The two studios' equations, written out in floats and one-second steps. The fan's stages are
// given, since the least rounding could make a sensor switch them in a different minute. Returns
// the ppm in the studio, next door and on the sensor, at the start of each minute.
fn model(sketch: Sketch, stages: [Size]) -> List<(F64, F64, F64)> {
  classes = sketch.schedule().classes
  var studio = 400.0, next_door = 400.0, sensor = 400.0, history = List<(F64, F64, F64)>()
  for elapsed, stage in stages {
    history.push((studio, next_door, sensor))
    var milliliters = [0.0, 0.0]
    for class in classes {
      if 0 <= 600 + elapsed - class.start < class.minutes {
        mets = [1.25, 2.5, 5.0, 7.5, 10.0][Int(class.effort)]
        milliliters[class.room] = F64(class.people) * mets * 14_400.0
      }
    }

    transfer = if stage == 2 { sketch.fan } else { 0 }
    for _ in 0..60 {
      into_studio = milliliters[0]
        + F64(sketch.fan * stage) * (400.0 - studio)
        + F64(sketch.door) * (next_door - studio)
      into_next_door = milliliters[1]
        + F64(sketch.leak) * (400.0 - next_door)
        + F64(sketch.door + transfer) * (studio - next_door)
      studio += into_studio / 3600.0 / F64(sketch.studio)
      next_door += into_next_door / 3600.0 / F64(sketch.next_door)
      sensor += (studio - sensor) / F64(max(sketch.lag, 1))
    }
  }

  history
}

test "the air and the sensor are within 2% of the day's peak of a finer model" (sketch: Sketch) {
  day = sketch.run()
  expected = model(sketch, day.stages[0])
  tolerance = 0.02 * try expected.map(((a, b, _)) => max(a, b)).max()
  for minute, (studio, next_door, sensor) in expected {
    expect (F64(day.rooms[0][minute].first) / 1000.0 - studio).abs() < tolerance
    expect (F64(day.rooms[1][minute].first) / 1000.0 - next_door).abs() < tolerance
    expect (F64(day.rooms[0][minute].reading) / 1000.0 - sensor).abs() < tolerance
  }
}

test "the fan follows the timer, or else the sensor's reading" (sketch: Sketch) {
  day = sketch.run()
  var is_low_on = false, is_high_on = false
  for elapsed, sample in day.rooms[0] {
    ppm = sample.reading / 1000
    is_low_on = ppm >= 800 or (is_low_on and ppm > 600)
    is_high_on = ppm >= 1200 or (is_high_on and ppm > 1000)
    expect day.stages[0][elapsed] == match sketch.control {
      :timers => if sketch.has_timer and 30 <= elapsed < 90 { 1 } else { 0 }
      :sensors => if is_high_on { 2 } else if is_low_on { 1 } else { 0 }
    }
  }
}

test "a minute's peak covers both of its ends" (sketch: Sketch) {
  for samples in sketch.run().rooms {
    expect samples.size == 150
    for at in 1..150 {
      expect samples[at - 1].peak >= max(samples[at - 1].first, samples[at].first)
    }
  }
}

test "an empty gym stays at outdoor air" (sketch: Sketch) {
  expect Sketch { ..sketch, bookings: [] }.run().is_within(400)
}

test "a slower sensor starts the fan later" {
  // The class starts in minute 10, and the air rises by about 90 ppm a minute. After t minutes the
  // sensor is up by 90 * (t - lag * (1 - exp(-t / lag))), and the fan starts when that reaches 400.
  first_minutes = [0, 300, 900].map(lag => {
    Sketch { lag, control: :sensors, bookings: [Booking {}] }.run().stages[0].find(1)
  })

  expect first_minutes == [15, 19, 24]
}

test "a sensor trails steadily rising air by its lag, even one as short as a step" {
  // The air rises by 7 ppm a second.
  spin = Booking { minutes: 5, people: 7, effort: :all_out }
  lag = each(0, 3, 5, 10)
  sample = Sketch { studio: 40, door: 0, lag, bookings: [spin] }.run().rooms[0][14]
  expect (sample.first - sample.reading - 7000 * lag).abs() < 10
}

test "a fan start applies under either control" {
  sketch = Sketch { control: each(Control.all) }
  start = Run { from: 605, until: 607, stage: 2 }
  day = run(sketch.gym(), Schedule { classes: [], fan_starts: [[start]] })
  expect day.stages[0][4..8] == [0, 2, 2, 0]
}

test "a fan with no sensors keeps its timer under sensor control" {
  sketch = Sketch { control: :sensors, has_timer: true, bookings: [Booking {}] }
  var gym = sketch.gym()
  unsensed = Fan { ..gym.building.fans[0], controller: none }
  gym.building = Building.new(gym.building.rooms, gym.building.constant_flows, [unsensed])
  expect run(gym, sketch.schedule()).stages[0]
    == List.filled_by(150, elapsed => if 30 <= elapsed < 90 { 1 } else { 0 })
}

test "exactly at the limit passes, even in the day's last step" {
  // Ten people exhale 540 liters in half an hour, which is 2,700 ppm of a sealed studio.
  sketch = Sketch { door: 0, bookings: [Booking {}] }
  var schedule = sketch.schedule()
  schedule.classes[0].start = 720
  expect passes(Gym { ..sketch.gym(), limit_ppm: 3100 }, schedule)
  expect not passes(Gym { ..sketch.gym(), limit_ppm: 3099 }, schedule)
}

test "a rerun whose classes change as they start ends like a whole day with those numbers" (
  seed: u64,
  turnouts: [samples.Turnout],
) {
  (gym, booked) = loading.load(drawn_gyms.draw(seed))
  var schedule = booked
  schedule.classes.sort_by(class => class.start)
  var rerun = Rerun.new(gym, schedule)
  for at, people in turnouts.first_items(schedule.classes.size) {
    expect rerun.passes() == run(gym, schedule).is_within(gym.limit_ppm)
    rerun.run_until(schedule.classes[at].start)
    rerun.set_people(at, people)
    schedule.classes[at].people = people
  }

  expect rerun.passes() == run(gym, schedule).is_within(gym.limit_ppm)
}

test "a rerun passes exactly at the limit, and sees a peak at closing" {
  // Ten people add 2,700 ppm to the 400 in this sealed studio.
  (limit_ppm, is_within) = each((3100, true), (3099, false))
  sketch = Sketch { door: 0, fan: 0, bookings: [Booking {}] }
  gym = Gym { ..sketch.gym(), limit_ppm, hours: Hours { opens: 610, closes: 640 } }
  expect Rerun.new(gym, sketch.schedule()).passes() == is_within
}
