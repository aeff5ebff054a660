// A day that's run a stretch at a time. A search that tries many numbers for a class can copy the
// day as that class starts, and so run the hours before it only once.
part of day

// `now` is the gym as `minute` begins. A rerun stops for good once a room has been over the limit.
pub type Rerun {
  pub readonly gym: read Gym,
  pub readonly schedule: Schedule,
  minute: Minute,
  now: Simulation,
  is_over: Bool = false,
}

pub fn Rerun.new(gym: Gym, take schedule: Schedule) -> Rerun {
  Rerun { gym, schedule, minute: gym.hours.opens, now: Simulation.new(gym) }
}

// Does nothing if the day has already come that far.
pub fn Rerun.run_until(edit self, minute: Minute) {
  while @minute < min(minute, @gym.hours.closes) and not @is_over {
    @now.set_fans(@gym, @schedule, @minute)
    samples = @now.run_minute(@gym, @schedule, @minute)
    @is_over = samples.any(sample => sample.is_over(@gym.limit_ppm))
    @minute += 1
  }
}

// Changes the size of a class that hasn't begun.
pub fn Rerun.set_people(edit self, at: Size, people: timetable.People) {
  require @minute <= @schedule.classes[at].start

  @schedule.classes[at].people = people
}

// Runs the rest of the day, and returns true if no room was ever over the limit.
pub fn Rerun.passes(take self) -> Bool {
  @run_until(@gym.hours.closes)
  not @is_over
}
