// A day that's run a stretch at a time. A search that tries many numbers for a class can copy the
// day as that class starts, and so run the hours before it only once.
part of day

// `now` is the gym as `minute` begins. A rerun stops for good once a room has been over the limit.
pub type Rerun {
  pub readonly gym: read Gym,
  pub readonly schedule: Schedule,
  minute: Minute,
  now: Simulation,
  is_over: Bool = false,
}
  claim @gym.hours.opens <= @minute <= @gym.hours.closes
  claim @now.fits(@gym) and @now.state() == state_before(@gym, @schedule, @minute)
  claim @is_over == not is_within_before(@gym, @schedule, @minute)

// The gym as a minute begins, before the fans choose their stages.
spec fn state_before(gym: Gym, schedule: Schedule, minute: Int) -> State {
  if minute <= gym.hours.opens { return equations.at_opening(gym) }
  state_at(gym, schedule, minute - gym.hours.opens - 1, air.steps_per_minute)
}

spec fn is_within_before(gym: Gym, schedule: Schedule, minute: Int) -> Bool {
  every room in 0..gym.building.rooms.size {
    every elapsed in 0..minute - gym.hours.opens {
      every step in 0..air.steps_per_minute + 1 {
        ppb_at(gym, schedule, room, elapsed, step) <= gym.limit_ppm * 1000
      }
    }
  }
}

pub fn Rerun.new(gym: Gym, take schedule: Schedule) -> Rerun {
  claim result.gym == gym and result.schedule == old schedule

  Rerun { gym, schedule, minute: gym.hours.opens, now: Simulation.new(gym) }
}

// Does nothing if the day has already come that far.
pub fn Rerun.run_until(edit self, minute: Minute) {
  claim @gym == old @gym and @schedule == old @schedule
  claim @is_over or @minute >= min(minute, @gym.hours.closes)

  while @minute < min(minute, @gym.hours.closes) and not @is_over {
    @now.set_fans(@gym, @schedule, @minute)
    samples = @now.run_minute(@gym, @schedule, @minute)
    @is_over = samples.any(sample => sample.is_over(@gym.limit_ppm))
    @minute += 1
  }
}

// Changes the size of a class that hasn't begun.
pub fn Rerun.set_people(edit self, at: Size, people: People) {
  require @minute <= @schedule.classes[at].start

  claim @gym == old @gym and is_resized(old @schedule, @schedule, at, people)

  @schedule.classes[at].people = people
  prove every elapsed in 0..@minute - @gym.hours.opens {
    every step in 0..air.steps_per_minute + 1 {
      state_at(@gym, @schedule, elapsed, step) == state_at(@gym, old @schedule, elapsed, step)
    }
  } by {
    same_until_it_starts(@gym, old @schedule, @schedule, at, people, elapsed, step)
  }
}

pub spec fn is_resized(was: Schedule, now: Schedule, at: Int, people: Int) -> Bool {
  0 <= at < was.classes.size
    and now.fan_starts == was.fan_starts
    and now.classes.size == was.classes.size
    and now.classes[at].people == people
    and every other, class in was.classes {
      now.classes[other]
        == if other == at { Class { ..class, people: now.classes[at].people } } else { class }
    }
}

// The size of a class makes no difference before it starts.
proof fn same_until_it_starts(
  gym: Gym,
  was: Schedule,
  now: Schedule,
  at: Int,
  people: Int,
  elapsed: Int,
  step: Int,
) {
  require is_resized(was, now, at, people)
  require gym.hours.opens + elapsed < was.classes[at].start
  decreases (max(elapsed, 0), max(step, 0))

  claim state_at(gym, now, elapsed, step) == state_at(gym, was, elapsed, step)

  minute = gym.hours.opens + elapsed
  if step > 0 {
    same_until_it_starts(gym, was, now, at, people, elapsed, step - 1)
    prove every room in 0..gym.building.rooms.size {
      timetable.exhaled_in(now.classes, room, minute)
        == timetable.exhaled_in(was.classes, room, minute)
    }
  } else if elapsed > 0 {
    same_until_it_starts(gym, was, now, at, people, elapsed - 1, air.steps_per_minute)
  }
}

// Runs the rest of the day, and returns true if no room was ever over the limit.
pub fn Rerun.passes(take self) -> Bool {
  claim result == equations.stays_within_limit(old @gym, old @schedule)

  @run_until(@gym.hours.closes)
  not @is_over
}

// Returns true if the day passes with this many people in a class that hasn't begun. The rerun only
// goes on until that class starts, so it can try other numbers, and then later classes.
pub fn Rerun.passes_with(edit self, at: Size, people: People) -> Bool {
  claim @gym == old @gym and @schedule == old @schedule
  claim every resized: Schedule {
    if is_resized(@schedule, resized, at, people) {
      result == equations.stays_within_limit(@gym, resized)
    }
  }

  @run_until(@schedule.classes[at].start)
  var trial = copy self
  trial.set_people(at, people)
  prove every resized: Schedule {
    if is_resized(@schedule, resized, at, people) { resized == trial.schedule }
  }

  trial.passes()
}
