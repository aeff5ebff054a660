test "a run covers its first minute and not its last, and the higher of two runs wins" {
  runs = [Run { from: 60, until: 120, stage: 2 }, Run { from: 90, until: 150, stage: 1 }]
  expect [59, 60, 119, 120, 149, 150].map(minute => timed_stage(runs, minute)) == [0, 2, 2, 1, 1, 0]
}

test "a stage holds between its two thresholds" {
  thresholds = [Thresholds { on_ppm: 800, off_ppm: 600 }, Thresholds { on_ppm: 1100, off_ppm: 900 }]
  var stage: Size = 0, stages = List<Int>()
  for reading in [799, 800, 1099, 1100, 901, 900, 601, 600, 799, 2000, 700] {
    stage = stage_for_reading(thresholds, stage, reading)
    stages.push(stage)
  }

  expect stages == [0, 1, 1, 2, 2, 1, 1, 0, 0, 2, 1]
}

test "a fan follows the highest of its sensors, wherever that's listed, and no other room's" {
  thresholds: List<Thresholds> = [Thresholds { on_ppm: 800, off_ppm: 600 }]
  fan = Fan {
    name: "Roof",
    stages: [Stage { flows: [], watts: 0 }],
    timer: [],
    controller: Controller { rooms: [2, 0, 3], thresholds },
  }

  room = each(0..4)
  expected = if room == 1 { 0 } else { 1 }
  var readings = [400_000; 4]
  readings[room] = 800_000
  expect fan.sensed_stage(0, readings) == expected
  readings[room] = 601_000
  expect fan.sensed_stage(0, readings) == 0 and fan.sensed_stage(1, readings) == expected
}

test "a sensor shows 63% of a jump after its lag" {
  var reading = 0
  for _ in 0..300 / air.step_seconds { reading = next_reading(reading, 1_000_000, 300) }
  expect 625_000 < reading < 635_000
  expect next_reading(0, 1_000_000, 0) == 1_000_000
}
