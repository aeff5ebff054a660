// Fans on time clocks, which can only start and stop on the clock's marks.
import ./building { Building }
import ./day { Gym, Schedule }
import ./fans { ClockStep, Fan, Run }
import ./plan { Request }

// Returns the gym as it would be if no fan had a clock.
pub fn removed_from(gym: Gym) -> Gym {
  unclocked = gym.building.fans.map(fan => Fan { ..copy fan, clock_step: none })
  building = Building.new(gym.building.rooms, gym.building.constant_flows, unclocked) catch _ {
    panic("a clock has no part in the airflows")
  }

  Gym { ..gym, building }
}

// Widens the starts that were added to the manager's own.
pub fn widen_added(request: Request, take schedule: Schedule) -> Schedule {
  claim result.classes == (old schedule).classes

  for at, fan in request.gym.building.fans {
    own = request.booked.fan_starts[at]
    schedule.fan_starts[at] = own + widened(fan, schedule.fan_starts[at][own.size..])
  }

  schedule
}

// Returns the runs as this fan's clock can make them, in time order. Each is widened to the marks
// around it, and those in one stage that then touch or overlap become one. If the fan has no clock,
// they stay as they are.
pub fn widened(fan: Fan, runs: [Run]) -> List<Run> {
  step = fan.clock_step else return copy runs
  var joined = List<Run>()
  for run in runs.sorted_by(run => run.from) {
    wide = outward(run, step)
    if joined.find_last_where(other => other.stage == wide.stage) is some(at)
        and joined[at].until >= wide.from {
      joined[at].until = max(joined[at].until, wide.until)
    } else {
      joined.push(wide)
    }
  }

  joined
}

fn outward(run: Run, step: ClockStep) -> Run {
  claim result.from % step == 0 and run.from - step < result.from <= run.from
  claim result.until % step == 0 and run.until <= result.until < run.until + step
  claim result.stage == run.stage

  Run { ..run, from: run.from - run.from % step, until: run.until.round_up(step) }
}
