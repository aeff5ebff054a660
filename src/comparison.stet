// Sets the same day on timers beside that day on sensors.
import unicode
import ./day { Day, Gym, Schedule }
import ./fans { Control }
import ./report

// What a day comes to. A person-minute is one person in a class for a minute.
data Totals { stale_person_minutes: Int, watt_minutes: Int, is_within_limit: Bool }

fn totals(gym: Gym, schedule: Schedule, outcome: Day) -> Totals {
  var watt_minutes = 0
  for at, fan in gym.building.fans {
    watt_minutes += outcome.stages[at].sum(stage => Int(fan.watts(stage)))
  }

  Totals {
    stale_person_minutes: schedule.classes.sum(class => {
      class.people * report.minutes_over(gym, report.during(gym, outcome, class))
    }),
    watt_minutes,
    is_within_limit: outcome.is_within(gym.limit_ppm),
  }
}

pub fn describe(gym: Gym, schedule: Schedule) -> Text {
  timed = day.run(Gym { ..gym, control: :timers }, schedule)
  sensed = day.run(Gym { ..gym, control: :sensors }, schedule)
  var rows: List<List<Text>> = [["", "Timers", "Sensors"]]
  for at, room in gym.building.rooms {
    rows.push(
      row("{room.name}: peak ppm", timed, sensed, outcome => "{report.peak_ppm(outcome.rooms[at])}")
    )
  }

  for at, fan in gym.building.fans {
    rows.push(
      row(
        "{fan.name}: minutes on",
        timed,
        sensed,
        outcome => "{outcome.stages[at].count(stage => stage > 0)}",
      )
    )
  }

  timers = totals(gym, schedule, timed)
  sensors = totals(gym, schedule, sensed)
  rows.push(
    row(
      "Fan energy, kWh",
      timers,
      sensors,
      total => (F64(total.watt_minutes) / 60_000.0).to_fixed(2),
    )
  )
  rows.push(
    row(
      "Person-minutes over {gym.limit_ppm} ppm",
      timers,
      sensors,
      total => "{total.stale_person_minutes}",
    )
  )
  "{unicode.format_table(rows, [:left, :right, :right])}\n{verdict(timers, sensors)}\n"
}

fn row<T>(label: Str, timers: T, sensors: T, cell: fn(T) -> Text) -> List<Text> {
  [label, cell(timers), cell(sensors)]
}

fn verdict(timers: Totals, sensors: Totals) -> Text {
  match (timers.is_within_limit, sensors.is_within_limit) {
    (true, false) => "Only timers keep the day within the limit."
    (false, true) => "Only sensors keep the day within the limit."
    (true, true) => {
      leaner = lower(timers.watt_minutes, sensors.watt_minutes)
        else return "Both keep the day within the limit."
      "Both keep the day within the limit, and {leaner.name} use less energy."
    }
    (false, false) => {
      fresher = lower(timers.stale_person_minutes, sensors.stale_person_minutes)
        else return "Neither keeps the day within the limit."
      "Neither keeps the day within the limit, but people spend less time over it with {fresher.name}."
    }
  }
}

fn lower(timers: Int, sensors: Int) -> Control? {
  if timers == sensors { none } else if timers < sensors { :timers } else { :sensors }
}
