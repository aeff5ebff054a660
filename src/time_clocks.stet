// Fans on time clocks, which can only start and stop on the clock's marks.
import ./air
import ./breaks
import ./building { Building }
import ./day { Gym, Schedule }
import ./equations { state_at }
import ./fans { ClockStep, Fan, Run }
import ./plan { Request }

// Returns the gym as it would be if no fan had a clock.
pub fn removed_from(gym: Gym) -> Gym {
  claim is_without_clocks(gym, result)

  unclocked = gym.building.fans.map(fan => Fan { ..copy fan, clock_step: none })
  building = Building.new(gym.building.rooms, gym.building.constant_flows, unclocked) catch _ {
    panic("a clock has no part in the airflows")
  }

  Gym { ..gym, building }
}

pub spec fn is_without_clocks(gym: Gym, unclocked: Gym) -> Bool {
  unclocked == (Gym { ..gym, building: unclocked.building })
    and unclocked.building.rooms == gym.building.rooms
    and unclocked.building.constant_flows == gym.building.constant_flows
    and unclocked.building.fans.size == gym.building.fans.size
    and every at, fan in gym.building.fans {
      unclocked.building.fans[at] == Fan { ..fan, clock_step: none }
    }
}

// A move that seats everyone does so without the clocks too.
pub proof fn clocks_change_no_move(request: Request, unclocked: Request) {
  require unclocked.booked == request.booked and unclocked.max_move == request.max_move
  require is_without_clocks(request.gym, unclocked.gym)

  claim if breaks.has_no_single_move(unclocked) { breaks.has_no_single_move(request) }

  prove every trial: Schedule {
    equations.stays_within_limit(unclocked.gym, trial)
      == equations.stays_within_limit(request.gym, trial)
  } by {
    passes_alike(request.gym, unclocked.gym, trial)
  }
}

// A clock only limits which starts may be suggested. It has no part in how a day runs.
proof fn passes_alike(gym: Gym, unclocked: Gym, schedule: Schedule) {
  require is_without_clocks(gym, unclocked)

  claim equations.stays_within_limit(unclocked, schedule)
    == equations.stays_within_limit(gym, schedule)

  prove every elapsed: Int {
    every step: Int {
      state_at(unclocked, schedule, elapsed, step) == state_at(gym, schedule, elapsed, step)
    }
  } by {
    runs_alike(gym, unclocked, schedule, elapsed, step)
  }
}

proof fn runs_alike(gym: Gym, unclocked: Gym, schedule: Schedule, elapsed: Int, step: Int) {
  require is_without_clocks(gym, unclocked)
  decreases (max(elapsed, 0), max(step, 0))

  claim state_at(unclocked, schedule, elapsed, step) == state_at(gym, schedule, elapsed, step)

  if step > 0 {
    runs_alike(gym, unclocked, schedule, elapsed, step - 1)
    flows_alike(
      gym,
      unclocked,
      state_at(gym, schedule, elapsed, step - 1).stages,
      gym.building.fans.size,
    )
  } else if elapsed > 0 {
    runs_alike(gym, unclocked, schedule, elapsed - 1, air.steps_per_minute)
  }
}

proof fn flows_alike(gym: Gym, unclocked: Gym, stages: [Int], fan_count: Int) {
  require is_without_clocks(gym, unclocked)

  claim building.flows_with(unclocked.building, stages, fan_count)
    == building.flows_with(gym.building, stages, fan_count)

  if fan_count > 0 { flows_alike(gym, unclocked, stages, fan_count - 1) }
}

// Widens the starts that were added to the manager's own.
pub fn widen_added(request: Request, take schedule: Schedule) -> Schedule {
  claim result.classes == (old schedule).classes

  for at, fan in request.gym.building.fans {
    own = request.booked.fan_starts[at]
    schedule.fan_starts[at] = own + widened(fan, schedule.fan_starts[at][own.size..])
  }

  schedule
}

// Returns the runs as this fan's clock can make them, in time order. Each is widened to the marks
// around it, and those in one stage that then touch or overlap become one. If the fan has no clock,
// they stay as they are.
pub fn widened(fan: Fan, runs: [Run]) -> List<Run> {
  claim if fan.clock_step is none { result == runs }
  claim if fan.clock_step is some(step) {
    every run in result { run.from % step == 0 and run.until % step == 0 }
  }

  // No minute of any run is lost.
  claim every run in runs { is_covered(run, result) }

  // No minute is added but those between a run and the marks around it.
  claim if fan.clock_step is some(step) {
    every wide in result {
      every minute in wide.from..wide.until { is_reached(runs, step, wide.stage, minute) }
    }
  }

  step = fan.clock_step else return copy runs
  var joined = List<Run>()
  in_time_order = runs.sorted_by(run => run.from)
  for done, run in in_time_order {
    invariant every earlier in in_time_order[..done] { is_covered(earlier, joined) }
    invariant every other in joined {
      every later in in_time_order[done..] { other.from <= later.from }
    }

    wide = outward(run, step)
    if joined.find_last_where(other => other.stage == wide.stage) is some(at)
        and joined[at].until >= wide.from {
      joined[at].until = max(joined[at].until, wide.until)
    } else {
      joined.push(wide)
    }
  }

  joined
}

spec fn is_covered(run: Run, runs: [Run]) -> Bool {
  any wide in runs {
    wide.stage == run.stage and wide.from <= run.from and run.until <= wide.until
  }
}

spec fn is_reached(runs: [Run], step: ClockStep, stage: Int, minute: Int) -> Bool {
  any run in runs {
    run.stage == stage and run.from / step * step <= minute < (run.until + step - 1) / step * step
  }
}

fn outward(run: Run, step: ClockStep) -> Run {
  claim result.from % step == 0 and run.from - step < result.from <= run.from
  claim result.until % step == 0 and run.until <= result.until < run.until + step
  claim result.stage == run.stage

  Run { ..run, from: run.from - run.from % step, until: run.until.round_up(step) }
}
