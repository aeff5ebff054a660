// Words a plan for the manager.
import parallel
import ./clock
import ./plan { Plan }
import ./report
import ./timetable { People }
import ./turnouts { failing_turnouts }

pub fn describe(plan: Plan) -> Text {
  warnings = section("Careful", warning_lines(plan))
  rerun = report.describe_day(plan.request.gym, plan.schedule)
  if plan.schedule == plan.request.booked { return "Nothing needs to change.\n\n{warnings}{rerun}" }

  changes = section("Fan starts", fan_lines(plan))
    + section("Breaks", move_lines(plan))
    + section("Room changes", room_lines(plan))
    + section("Attendance caps", cap_lines(plan))
  "{changes}{warnings}The whole day, rerun with these changes:\n{rerun}"
}

fn section(title: Str, lines: [Text]) -> Text {
  if lines.is_empty() { return "" }
  "{title}\n{lines.map(line => "  {line}\n").join("")}\n"
}

fn fan_lines(plan: Plan) -> List<Text> {
  var lines = List<Text>()
  for at, fan in plan.request.gym.building.fans {
    for run in plan.schedule.fan_starts[at][plan.request.booked.fan_starts[at].size..] {
      span = "from {clock.show(run.from)} until {clock.show(run.until)}"
      lines.push("Run \"{fan.name}\" in stage {run.stage} {span}.")
    }
  }

  lines
}

fn move_lines(plan: Plan) -> List<Text> {
  var lines = List<Text>()
  for at, class in plan.schedule.classes {
    booked = plan.request.booked.classes[at]
    if class.start == booked.start { continue }
    direction = if class.start > booked.start { "later" } else { "earlier" }
    distance = "{(class.start - booked.start).abs()} minutes {direction}"
    lines.push("Move {plan.request.gym.label(booked)} to {clock.show(class.start)}, {distance}.")
  }

  lines
}

fn room_lines(plan: Plan) -> List<Text> {
  gym = plan.request.gym
  var lines = List<Text>()
  for at, class in plan.schedule.classes {
    booked = plan.request.booked.classes[at]
    if class.room == booked.room { continue }
    lines.push("Move {gym.label(booked)} to \"{gym.building.rooms[class.room].name}\".")
  }

  lines
}

// A class goes by its booked time and room, since another may have been booked for its new ones.
fn class_label(plan: Plan, at: Size) -> Text {
  booked = plan.request.booked.classes[at]
  class = plan.schedule.classes[at]
  var changes = ""
  if class.start != booked.start { changes.add(" at {clock.show(class.start)}") }
  if class.room != booked.room {
    changes.add(" in \"{plan.request.gym.building.rooms[class.room].name}\"")
  }

  moved = if changes.is_empty() { "" } else { " (now{changes})" }
  "{plan.request.gym.label(booked)}{moved}"
}

fn cap_lines(plan: Plan) -> List<Text> {
  var lines = List<Text>()
  for at, class in plan.schedule.classes {
    booked = plan.request.booked.classes[at].people
    if class.people == booked { continue }
    remark = if class.people == 0 { ", so it can't run" } else { "" }
    lines.push("Limit {class_label(plan, at)} to {class.people}, down from {booked}{remark}.")
  }

  lines
}

// The day may count on any class to trip a sensor, whether or not it's capped.
fn warning_lines(plan: Plan) -> List<Text> {
  by_class = parallel.filled_by(plan.schedule.classes.size, at => failing_turnouts(plan, at))
  var lines = List<Text>()
  for at, failing in by_class {
    if failing.is_empty() { continue }
    turnout = "a turnout of {in_ranges(failing)} for {class_label(plan, at)}"
    lines.push("With {turnout}, the fans react differently and the day fails.")
  }

  lines
}

// Words rising numbers as in "0 to 1, 5 to 9 or 11".
fn in_ranges(numbers: [People]) -> Text {
  var ranges = List<(People, People)>()
  for number in numbers {
    if edit ranges.last() is some(range) and range.1 + 1 == number {
      range.1 = number
    } else {
      ranges.push((number, number))
    }
  }

  var items = ranges.map(((low, high)) => if low == high { "{low}" } else { "{low} to {high}" })
  last = items.pop() else panic("there's a number")
  if items.is_empty() { last } else { "{items.join(", ")} or {last}" }
}
