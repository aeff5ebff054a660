// Fans on time clocks, which can only start and stop on the clock's marks.
import ./building { Building }
import ./day { Gym, Schedule }
import ./fans { ClockStep, Fan, Run }
import ./plan { Request }

// Returns the gym as it would be if no fan had a clock.
pub fn removed_from(gym: Gym) -> Gym {
  unclocked = gym.building.fans.map(fan => Fan { ..copy fan, clock_step: none })
  building = Building.new(gym.building.rooms, gym.building.constant_flows, unclocked) catch _ {
    panic("a clock has no part in the airflows")
  }

  Gym { ..gym, building }
}

// Widens the starts that were added to the manager's own.
pub fn widen_added(request: Request, take schedule: Schedule) -> Schedule {
  claim result.classes == (old schedule).classes

  for at, fan in request.gym.building.fans {
    own = request.booked.fan_starts[at]
    schedule.fan_starts[at] = own + widened(fan, schedule.fan_starts[at][own.size..])
  }

  schedule
}

// Returns the runs as this fan's clock can make them, in time order. Each is widened to the marks
// around it, and those in one stage that then touch or overlap become one. If the fan has no clock,
// they stay as they are.
pub fn widened(fan: Fan, runs: [Run]) -> List<Run> {
  claim if fan.clock_step is none { result == runs }
  claim if fan.clock_step is some(step) {
    every run in result { run.from % step == 0 and run.until % step == 0 }
  }

  // No minute of any run is lost.
  claim every run in runs { is_covered(run, result) }

  // No minute is added but those between a run and the marks around it.
  claim if fan.clock_step is some(step) {
    every wide in result {
      every minute in wide.from..wide.until { is_reached(runs, step, wide.stage, minute) }
    }
  }

  step = fan.clock_step else return copy runs
  var joined = List<Run>()
  in_time_order = runs.sorted_by(run => run.from)
  for done, run in in_time_order {
    invariant every earlier in in_time_order[..done] { is_covered(earlier, joined) }
    invariant every other in joined {
      every later in in_time_order[done..] { other.from <= later.from }
    }

    wide = outward(run, step)
    if joined.find_last_where(other => other.stage == wide.stage) is some(at)
        and joined[at].until >= wide.from {
      joined[at].until = max(joined[at].until, wide.until)
    } else {
      joined.push(wide)
    }
  }

  joined
}

spec fn is_covered(run: Run, runs: [Run]) -> Bool {
  any wide in runs {
    wide.stage == run.stage and wide.from <= run.from and run.until <= wide.until
  }
}

spec fn is_reached(runs: [Run], step: ClockStep, stage: Int, minute: Int) -> Bool {
  any run in runs {
    run.stage == stage and run.from / step * step <= minute < (run.until + step - 1) / step * step
  }
}

fn outward(run: Run, step: ClockStep) -> Run {
  claim result.from % step == 0 and run.from - step < result.from <= run.from
  claim result.until % step == 0 and run.until <= result.until < run.until + step
  claim result.stage == run.stage

  Run { ..run, from: run.from - run.from % step, until: run.until.round_up(step) }
}
