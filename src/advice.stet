// Words a plan for the manager.
import ./caps
import ./clock
import ./plan { Plan }
import ./report

pub fn describe(plan: Plan) -> Text {
  gym = plan.request.gym
  if plan.schedule == plan.request.booked {
    return "Nothing needs to change.\n\n{report.describe_day(gym, plan.schedule)}"
  }

  changes = section("Fan starts", fan_lines(plan))
    + section("Breaks", move_lines(plan))
    + section("Attendance caps", cap_lines(plan))
  "{changes}The whole day, rerun with these changes:\n{report.describe_day(gym, plan.schedule)}"
}

fn section(title: Str, lines: [Text]) -> Text {
  if lines.is_empty() { return "" }
  "{title}\n{lines.map(line => "  {line}\n").join("")}\n"
}

fn fan_lines(plan: Plan) -> List<Text> {
  var lines = List<Text>()
  for at, fan in plan.request.gym.building.fans {
    for run in plan.schedule.fan_starts[at][plan.request.booked.fan_starts[at].size..] {
      span = "from {clock.show(run.from)} until {clock.show(run.until)}"
      lines.push("Run \"{fan.name}\" in stage {run.stage} {span}.")
    }
  }

  lines
}

fn move_lines(plan: Plan) -> List<Text> {
  var lines = List<Text>()
  for at, class in plan.schedule.classes {
    booked = plan.request.booked.classes[at]
    if class.start == booked.start { continue }
    direction = if class.start > booked.start { "later" } else { "earlier" }
    distance = "{(class.start - booked.start).abs()} minutes {direction}"
    lines.push("Move {plan.request.gym.label(booked)} to {clock.show(class.start)}, {distance}.")
  }

  lines
}

// A class goes by its booked time, since its new one may be the time that another was booked for.
fn class_label(plan: Plan, at: Size) -> Text {
  booked = plan.request.booked.classes[at]
  start = plan.schedule.classes[at].start
  moved = if start == booked.start { "" } else { " (now at {clock.show(start)})" }
  "{plan.request.gym.label(booked)}{moved}"
}

fn cap_lines(plan: Plan) -> List<Text> {
  var lines = List<Text>()
  for at, class in plan.schedule.classes {
    booked = plan.request.booked.classes[at].people
    if class.people == booked { continue }
    remark = if class.people == 0 { ", so it can't run" } else { "" }
    lines.push("Limit {class_label(plan, at)} to {class.people}, down from {booked}{remark}.")
    if caps.failing_turnout(plan, at) is some(people) {
      lines.push(
        "  Careful: with a turnout of {people}, the fans react differently and the day fails."
      )
    }
  }

  lines
}
