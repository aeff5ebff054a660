// The run is proved to follow the equations, so these tests of it check the equations themselves.
// They work from the gym file alone, by its names.
import ./day { Day }
import ./drawn_gyms
import ./gym_file { Duct, GymFile }
import ./loading

fn rerun(file: GymFile) -> Day {
  (gym, schedule) = loading.load(gym_file.parse(file.to_text()))
  day.run(gym, schedule)
}

// Outdoors comes after the last room.
fn position(file: GymFile, name: Str) -> Int {
  file.rooms.find_where(room => room.name == name) else file.rooms.size
}

// Returns where each flow comes from, where it goes, and its cubic meters a second.
fn moving_air(file: GymFile, stages: [Size]) -> List<(Int, Int, F64)> {
  var ducts = copy file.ducts
  for door in file.doors {
    ducts.push(Duct { from: door.between.0, to: door.between.1, m3_per_hour: door.m3_per_hour })
    ducts.push(Duct { from: door.between.1, to: door.between.0, m3_per_hour: door.m3_per_hour })
  }

  for at, stage in stages {
    if stage > 0 { ducts.extend(file.fans[at].stages[stage - 1].ducts) }
  }

  ducts.map(duct => {
    (position(file, duct.from), position(file, duct.to), F64(duct.m3_per_hour) / 3600.0)
  })
}

// Returns the milliliters a second that are exhaled in each place.
fn breathing(file: GymFile, minute: Int) -> List<F64> {
  var milliliters = List.filled(file.rooms.size + 1, 0.0)
  for class in file.classes {
    if 0 <= minute - class.start.minute < class.minutes {
      mets = [1.25, 2.5, 5.0, 7.5, 10.0][Int(class.effort)]
      milliliters[position(file, class.room)] += F64(class.people) * mets * 4.0
    }
  }

  milliliters
}

data FineSample { first: F64, peak: F64, reading: F64 }

// The day in floats and one-second steps, as each minute's ppm in each room. The fans' stages are
// given, since the least rounding could make a sensor switch them in a different minute.
fn finer_day(file: GymFile, stages: [List<Size>]) -> List<List<FineSample>> {
  var ppm = List.filled(file.rooms.size + 1, F64(file.outdoor_ppm)), readings = copy ppm
  var minutes = List<List<FineSample>>()
  for minute in file.opens.minute..file.closes.minute {
    flows = moving_air(file, stages.map(fan => fan[minutes.size]))
    exhaled = breathing(file, minute)
    var samples = List.filled_by(file.rooms.size, at => {
      FineSample { first: ppm[at], peak: ppm[at], reading: readings[at] }
    })

    for _ in 0..60 {
      var gained = copy exhaled
      for (from, to, rate) in flows { gained[to] += rate * (ppm[from] - ppm[to]) }
      for at, room in file.rooms {
        ppm[at] += gained[at] / F64(room.volume_m3)
        samples[at].peak = max(samples[at].peak, ppm[at])
        if room.sensor_lag_seconds is some(lag) {
          readings[at] += (ppm[at] - readings[at]) / F64(max(lag, 1))
        }
      }
    }

    minutes.push(samples)
  }

  minutes
}

test "any gym file's air and sensors are within 1% of the day's peak of a finer model" (seed: u64) {
  file = drawn_gyms.draw(seed)
  outcome = rerun(file)
  expected = finer_day(file, outcome.stages)
  tolerance = 0.01 * try expected.flat_map(samples => samples.map(sample => sample.peak)).max()
  expect outcome.rooms.map(samples => samples.size) == file.rooms.map(_ => expected.size)
  for elapsed, samples in expected {
    for room, fine in samples {
      sample = outcome.rooms[room][elapsed]
      expect (F64(sample.first) / 1000.0 - fine.first).abs() < tolerance
      expect (F64(sample.peak) / 1000.0 - fine.peak).abs() < tolerance
      expect (F64(sample.reading) / 1000.0 - fine.reading).abs() < tolerance
    }
  }
}

test "each fan in any gym file obeys its starts, and its sensors or else its timer" (seed: u64) {
  file = GymFile { ..drawn_gyms.draw(seed), control: each(fans.Control.all) }
  outcome = rerun(file)
  for at, fan in file.fans {
    is_sensed = file.control is :sensors and not fan.sensors.is_empty()
    runs = if is_sensed { fan.starts } else { fan.starts + fan.timer }

    // Each stage has its own switch.
    var switches = List.filled(fan.stages.size, false)
    for minute in file.opens.minute..file.closes.minute {
      elapsed = minute - file.opens.minute
      var asked =
        runs.filter(run => run.from.minute <= minute < run.until.minute).map(run => run.stage)
      if is_sensed {
        shown = fan.sensors.map(name => outcome.rooms[position(file, name)][elapsed].reading / 1000)
        for number, stage in fan.stages {
          (on_ppm, off_ppm) = (try stage.on_ppm, try stage.off_ppm)
          if shown.any(ppm => ppm >= on_ppm) { switches[number] = true }
          if shown.all(ppm => ppm <= off_ppm) { switches[number] = false }
          if switches[number] { asked.push(number + 1) }
        }
      }

      expect outcome.stages[at][elapsed] == (asked.max() else 0)
    }
  }
}
