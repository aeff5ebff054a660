// Finds fan starts. It first runs each fan that helps for the whole day, and once there's a plan,
// trims those runs down to what the plan needs. The manager's own starts come first in each fan's
// list, and are left alone.
import ./airflow
import ./clock { Minute }
import ./day { Gym, Schedule }
import ./fans { Fan, Run }
import ./plan { Plan, Request, keeps_seats_and_rooms }
import ./time_clocks
import ./trades

// A fan isn't stopped for less than this, so that a plan doesn't keep switching it on and off.
const shortest_pause = 30

// Every fan gives up long stretches before any gives up short ones. Otherwise five minutes off
// during a class could use up the air that would have spared hours in an empty room.
const stretches = [240, 120, 60, 30, 15, 5]

// The top stage isn't always the best, since it may push stale air next door.
pub fn run_all_day(gym: Gym, booked: Schedule) -> Schedule {
  claim result.classes == booked.classes

  var best = booked, least = day.excess(gym, booked)
  loop {
    before = least
    for at, fan in gym.building.fans {
      for stage in 1..=fan.stages.size {
        var trial = copy best
        trial.fan_starts[at] = all_day_in(gym, fan, booked.fan_starts[at], stage)
        excess = day.excess(gym, trial)
        if excess < least { (best, least) = (trial, excess) }
      }
    }

    if least == before { return best }
  }
}

fn all_day_in(gym: Gym, fan: Fan, own: [Run], stage: Size) -> List<Run> {
  own + time_clocks.widened(fan, [Run { from: gym.hours.opens, until: gym.hours.closes, stage }])
}

// Returns ways to give these rooms more air: each of their fans in each stage by itself, and then
// all of them in their top stages. None runs a fan less than `starts` does.
pub fn boosts(request: Request, starts: [List<Run>], rooms: [Size]) -> List<List<List<Run>>> {
  Request { gym, booked, .. } = request
  var found = List<List<List<Run>>>(), together = copy starts
  for at, fan in gym.building.fans {
    if not fan.stages.any(stage => rooms.any(room => airflow.outflow(stage.flows, room) > 0)) {
      continue
    }

    own = booked.fan_starts[at]
    lowest = starts[at][own.size..].map(run => run.stage).max() else 1
    for stage in lowest..=fan.stages.size {
      var alone = copy starts
      alone[at] = all_day_in(gym, fan, own, stage)
      together[at] = copy alone[at]
      found.push(alone)
    }
  }

  found.push_unique(together)
  found.filter(boost => boost != starts)
}

// Returns true if any added run could be dropped, split, slowed or shortened.
pub fn trim(edit plan: Plan) -> Bool {
  proved require trades.has_no_trade_left(plan)

  claim trades.has_no_trade_left(plan)
  claim plan.request == (old plan).request
  claim keeps_seats_and_rooms(plan.request, (old plan).schedule, plan.schedule)
  claim result or plan.schedule == (old plan).schedule

  var has_changed = false
  for minutes in stretches {
    for fan in 0..plan.schedule.fan_starts.size {
      var at = plan.request.booked.fan_starts[fan].size
      while plan.schedule.fan_starts[fan].get(at) is some(run) {
        versions = lesser_versions(plan.request.gym.building.fans[fan], run, minutes)
        if adopt_first(edit plan, fan, at, versions) {
          has_changed = true

          // Less fan can mean less stale air next door, and the next trim could use that up.
          _ = trades.make_all(edit plan)
        } else {
          at += 1
        }
      }
    }
  }

  has_changed
}

// Returns what could replace a run, mostly by leaving out a stretch of this many minutes. Each one
// runs the fan for less time or in a lower stage, so trimming always comes to an end.
fn lesser_versions(fan: Fan, run: Run, minutes: Int) -> List<List<Run>> {
  var versions: List<List<Run>> = [[]]
  if minutes < run.until - run.from {
    versions.push([Run { ..run, from: run.from + minutes }])
    versions.push([Run { ..run, until: run.until - minutes }])
  }

  if minutes >= shortest_pause {
    for pause in run.from + 15..run.until - minutes by 15 {
      versions.push([Run { ..run, until: pause }, Run { ..run, from: pause + minutes }])
    }
  } else {
    for stage in 1..run.stage { versions.push([Run { ..run, stage }]) }
  }

  // A clock gives back whatever is left out between two of its marks.
  versions.map(version => time_clocks.widened(fan, version)).filter(version => version != [run])
}

fn adopt_first(edit plan: Plan, fan: Size, at: Size, versions: [List<Run>]) -> Bool {
  // Places matter more than fan time.
  proved require trades.has_no_trade_left(plan)

  claim plan.request == (old plan).request
  claim plan.schedule.classes == (old plan).schedule.classes
  claim result or identical(plan, old plan)

  for version in versions {
    runs = plan.schedule.fan_starts[fan]
    if leaves_cap_to_sensor(plan, fan, runs[at], version) { continue }
    var proposal = plan.schedule
    proposal.fan_starts[fan] = runs[..at] + version + runs[at + 1..]
    if adds_short_pause(plan.request, fan, proposal.fan_starts[fan]) { continue }
    if plan.adopt(proposal) { return true }
  }

  false
}

// A short pause that the manager already has is left alone.
fn adds_short_pause(request: Request, fan: Size, starts: [Run]) -> Bool {
  own = short_pauses(request.gym, fan, request.booked.fan_starts[fan])
  short_pauses(request.gym, fan, starts).any(pause => not own.has(pause))
}

// Returns when each short pause begins and ends, between any of these starts and the timer's runs.
fn short_pauses(gym: Gym, at: Size, starts: [Run]) -> List<(Minute, Minute)> {
  fan = gym.building.fans[at]
  var runs = copy starts
  if fan.follows_timer(gym.control) { runs.extend(fan.timer) }
  runs.retain(run => run.until > gym.hours.opens and run.from < gym.hours.closes)
  runs.sort_by(run => run.from)

  var pauses = List<(Minute, Minute)>()
  var stop = runs.first()?.until else return pauses
  for run in runs {
    if 0 < run.from - stop < shortest_pause { pauses.push((stop, run.from)) }
    stop = max(stop, run.until)
  }

  pauses
}

// A cap that counts on a sensor tripping in time tends to fail when fewer people come. So a fan
// isn't trimmed during a capped class that its sensors watch.
fn leaves_cap_to_sensor(plan: Plan, fan: Size, run: Run, version: [Run]) -> Bool {
  Request { gym, booked, .. } = plan.request
  if gym.control is :timers { return false }
  some(controller) = gym.building.fans[fan].controller else return false
  for at, class in plan.schedule.classes {
    if class.people == booked.classes[at].people or not controller.rooms.has(class.room) {
      continue
    }

    for minute in max(class.start, run.from)..min(class.end(), run.until) {
      if fans.timed_stage(version, minute) < run.stage { return true }
    }
  }

  false
}
