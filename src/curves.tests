import ./drawn_gyms
import ./loading

test "every cell of any gym's CSV is what its heading and its time say" (seed: u64) {
  (gym, schedule) = loading.load(drawn_gyms.draw(seed))
  outcome = day.run(gym, schedule)
  rows = csv.rows(to_csv(gym, outcome), ',')
  expect rows.size == 1 + gym.hours.closes - gym.hours.opens
  for elapsed, row in rows[1..] {
    var expected = Map<Text, Text>()
    expected["time"] = clock.show(gym.hours.opens + elapsed)
    for at, room in gym.building.rooms {
      sample = outcome.rooms[at][elapsed]
      expected["{room.name} ppm"] = "{(sample.first + 999) / 1000}"
      if room.sensor_lag is not none {
        expected["{room.name} sensor"] = "{(sample.reading + 999) / 1000}"
      }
    }

    for at, fan in gym.building.fans {
      expected["{fan.name} stage"] = "{outcome.stages[at][elapsed]}"
    }

    expect row.size == expected.size
    for column, heading in rows[0] { expect expected.swap_remove(heading) == row[column] }
  }
}
