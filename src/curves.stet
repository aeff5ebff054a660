// The day minute by minute, for a spreadsheet.
import csv
import ./clock
import ./day { Day, Gym }
import ./measures

// Each row has the air, the sensors and the fans at the start of a minute.
pub fn to_csv(gym: Gym, outcome: Day) -> Text {
  var writer = csv.Writer.for_people(',', line_ending: :lf)
  writer.write_cell("time")
  for room in gym.building.rooms {
    writer.write_cell("{room.name} ppm")
    if room.sensor_lag is not none { writer.write_cell("{room.name} sensor") }
  }

  for fan in gym.building.fans { writer.write_cell("{fan.name} stage") }
  writer.end_row()

  for elapsed in 0..gym.hours.closes - gym.hours.opens {
    writer.write_cell(clock.show(gym.hours.opens + elapsed))
    for at, room in gym.building.rooms {
      sample = outcome.rooms[at][elapsed]
      writer.write_cell("{measures.ppm(sample.first)}")
      if room.sensor_lag is not none { writer.write_cell("{measures.ppm(sample.reading)}") }
    }

    for stages in outcome.stages { writer.write_cell("{stages[elapsed]}") }
    writer.end_row()
  }

  writer.take_text()
}
