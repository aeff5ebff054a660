import ./clock { Minute }

fn fan_with(clock_step: ClockStep?) -> Fan {
  Fan { name: "Roof", stages: [], timer: [], controller: none, clock_step }
}

fn run(from: Str, until: Str, stage: Size = 1) -> Run {
  (some(first), some(last)) = (clock.parse(from), clock.parse(until)) else panic("they're times")
  Run { from: first, until: last, stage }
}

test "a start is widened to the marks around it, and a time on a mark stays" {
  fan = fan_with(15)
  expect widened(fan, [run("18:20", "18:55")]) == [run("18:15", "19:00")]
  expect widened(fan, [run("18:15", "18:46")]) == [run("18:15", "19:00")]
  expect widened(fan, [run("18:29", "19:00")]) == [run("18:15", "19:00")]
  expect widened(fan, [run("0:01", "23:59")]) == [run("0:00", "24:00")]
}

test "starts in one stage are joined if they touch, even across one in another stage" {
  runs = [run("17:05", "17:10"), run("17:40", "17:45", 2), run("18:15", "18:30")]
  expect widened(fan_with(60), runs) == [run("17:00", "19:00"), run("17:00", "18:00", 2)]
  expect widened(fan_with(20), runs)
    == [run("17:00", "17:20"), run("17:40", "18:00", 2), run("18:00", "18:40")]
}

test "a fan with no clock keeps its starts" (runs: List<Run>) {
  expect widened(fan_with(none), runs) == runs
}

// The clock as its owner sets it: a pin goes in for each step that a start reaches into, and each
// unbroken row of pins is one start.
fn pinned(runs: [Run], step: ClockStep, stage: Size) -> List<Run> {
  var rows = List<Run>()
  for pin in 0..24 * 60 by step {
    if not runs.any(run => run.stage == stage and run.from < pin + step and pin < run.until) {
      continue
    }

    from = if rows.last()?.until == pin { rows.remove(rows.size - 1).from } else { pin }
    rows.push(Run { from, until: pin + step, stage })
  }

  rows
}

type Length = Int where 1 <= it <= 150

test "any starts, in any order, are widened to just the pins that they reach into" (
  spans: List<(Minute, Length, Bool)>,
) {
  step: ClockStep = each(5, 10, 15, 20, 30, 60)
  runs = spans.map(((at, length, is_fast)) => {
    from = at % (24 * 60)
    Run { from, until: min(from + length, 24 * 60), stage: if is_fast { 2 } else { 1 } }
  })

  wide = widened(fan_with(step), runs)
  expect wide.map(run => run.from).is_sorted()
  expect wide.sorted_by(run => run.stage) == pinned(runs, step, 1) + pinned(runs, step, 2)
}
