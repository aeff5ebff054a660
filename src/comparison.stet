// Sets the same day on timers beside that day on sensors.
import unicode
import ./day { Day, Gym, Schedule }
import ./fans { Control }
import ./measures
import ./timetable { Hours }

// What a day comes to. A person-minute is one person in a class for a minute. `minutes_on` has an
// item for each fan.
data Totals {
  stale_person_minutes: Int,
  minutes_on: List<Int>,
  watt_minutes: Int,
  is_within_limit: Bool,
}

fn totals(gym: Gym, schedule: Schedule, outcome: Day) -> Totals {
  // The air only matters in opening hours, but a fan uses energy whenever it runs.
  stages = day.run(Gym { ..gym, hours: Hours { opens: 0, closes: 24 * 60 } }, schedule).stages
  var watt_minutes = 0
  for at, fan in gym.building.fans {
    watt_minutes += stages[at].sum(stage => Int(fan.watts(stage)))
  }

  Totals {
    stale_person_minutes: schedule.classes.sum(class => {
      class.people * measures.minutes_over(gym, measures.during(gym, outcome, class))
    }),
    minutes_on: stages.map(minutes => minutes.count(stage => stage > 0)),
    watt_minutes,
    is_within_limit: outcome.is_within(gym.limit_ppm),
  }
}

pub fn describe(gym: Gym, schedule: Schedule) -> Text {
  on_timers = Gym { ..gym, control: :timers }
  on_sensors = Gym { ..gym, control: :sensors }
  timed = day.run(on_timers, schedule)
  sensed = day.run(on_sensors, schedule)
  var rows: List<List<Text>> = [["", "Timers", "Sensors"]]
  for at, room in gym.building.rooms {
    rows.push(
      row(
        "{room.name}: peak ppm",
        timed,
        sensed,
        outcome => "{measures.peak_ppm(outcome.rooms[at])}",
      )
    )
  }

  timers = totals(on_timers, schedule, timed)
  sensors = totals(on_sensors, schedule, sensed)
  for at, fan in gym.building.fans {
    rows.push(row("{fan.name}: minutes on", timers, sensors, total => "{total.minutes_on[at]}"))
  }

  rows.push(
    row(
      "Fan energy, kWh",
      timers,
      sensors,
      total => (F64(total.watt_minutes) / 60_000.0).to_fixed(2),
    )
  )
  rows.push(
    row(
      "Person-minutes over {gym.limit_ppm} ppm",
      timers,
      sensors,
      total => "{total.stale_person_minutes}",
    )
  )
  "{unicode.format_table(rows, [:left, :right, :right])}\n{verdict(timers, sensors)}\n"
}

fn row<T>(label: Str, timers: T, sensors: T, cell: fn(T) -> Text) -> List<Text> {
  [label, cell(timers), cell(sensors)]
}

fn verdict(timers: Totals, sensors: Totals) -> Text {
  match (timers.is_within_limit, sensors.is_within_limit) {
    (true, false) => "Only timers keep the day within the limit."
    (false, true) => "Only sensors keep the day within the limit."
    (true, true) => {
      leaner = lower(timers.watt_minutes, sensors.watt_minutes)
        else return "Both keep the day within the limit."
      "Both keep the day within the limit, and {leaner.name} use less energy."
    }
    (false, false) => {
      fresher = lower(timers.stale_person_minutes, sensors.stale_person_minutes)
        else return "Neither keeps the day within the limit."
      "Neither keeps the day within the limit, but people spend less time over it with {fresher.name}."
    }
  }
}

fn lower(timers: Int, sensors: Int) -> Control? {
  if timers == sensors { none } else if timers < sensors { :timers } else { :sensors }
}
