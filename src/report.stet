// Describes a simulated day for the manager.
import unicode
import ./clock
import ./day { Day, Gym, Schedule }
import ./measures { during, minutes_over, peak_ppm, ppm }
import ./timetable { Class, Hours }

pub fn in_time_order(classes: [Class]) -> List<Class> {
  classes.sorted_by(class => (class.start, class.room))
}

pub fn describe_day(gym: Gym, schedule: Schedule) -> Text {
  outcome = day.run(gym, schedule)
  heading = "Fans on {gym.control.name}. Levels are ppm of CO2, and the limit is {gym.limit_ppm}.\n"
  [
    heading,
    class_table(gym, schedule, outcome),
    room_table(gym, outcome),
    verdict(gym, outcome),
  ].join("\n")
}

fn class_table(gym: Gym, schedule: Schedule, outcome: Day) -> Text {
  var rows: List<List<Text>> = [
    ["Class", "Room", "Time", "People", "At start", "Peak", "Alone", "Air"],
  ]
  for class in in_time_order(schedule.classes) {
    samples = during(gym, outcome, class)

    // What the class would breathe if it were the only one that day.
    alone = during(
      gym,
      day.run(gym, Schedule { classes: [class], fan_starts: copy schedule.fan_starts }),
      class,
    )
    over = minutes_over(gym, samples)
    cause = if minutes_over(gym, alone) == 0 { ", from other classes" } else { "" }
    rows.push([
      class.name,
      gym.building.rooms[class.room].name,
      "{clock.show(class.start)}-{clock.show(class.end())}",
      "{class.people}",
      "{ppm(samples[0].first)}",
      "{peak_ppm(samples)}",
      "{peak_ppm(alone)}",
      if over == 0 { "ok" } else { "{over} min over{cause}" },
    ])
  }

  unicode.format_table(rows, [:left, :left, :left, :right, :right, :right, :right])
}

const chart_width = 36
const bars: List<Text> = ["▁", "▂", "▃", "▄", "▅", "▆", "▇"]

fn room_table(gym: Gym, outcome: Day) -> Text {
  Hours { opens, closes } = gym.hours
  minutes_per_bar = (closes - opens).ceil_div(chart_width).round_up(5)
  legend = "From {clock.show(opens)}, {minutes_per_bar} min a bar (! is over)"
  var rows: List<List<Text>> = [["Room", "Peak", "At", "Min over", legend]]
  for room, samples in outcome.rooms {
    worst = samples.find_max_by(sample => sample.peak) else panic("a day has a minute")
    rows.push([
      gym.building.rooms[room].name,
      "{peak_ppm(samples)}",
      clock.show(opens + worst),
      "{minutes_over(gym, samples)}",
      samples.chunks(minutes_per_bar).map(chunk => bar(gym, peak_ppm(chunk))).join(""),
    ])
  }

  unicode.format_table(rows, [:left, :right, :left, :right])
}

// The bars run from outdoor air to the limit.
fn bar(gym: Gym, level_ppm: Int) -> Text {
  if level_ppm > gym.limit_ppm { return "!" }
  bars[(level_ppm - gym.outdoor_ppm) * bars.size / (gym.limit_ppm - gym.outdoor_ppm + 1)]
}

fn verdict(gym: Gym, outcome: Day) -> Text {
  proved require outcome.rooms.size == gym.building.rooms.size

  claim result.starts_with("Every room stays") == outcome.is_within(gym.limit_ppm)

  var stale = List<Text>()
  for at, room in gym.building.rooms {
    if minutes_over(gym, outcome.rooms[at]) > 0 { stale.push(room.name) }
  }

  if stale.is_empty() { return "Every room stays within the limit.\n" }
  "Over the limit: {stale.join(", ")}.\n"
}
