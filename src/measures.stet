// The figures that are read off a simulated day, for reports and for searches alike.
import ./air
import ./day { Day, Gym, Sample }
import ./timetable { Class }

// Rounds up, so that a figure is above the limit exactly when the air is.
pub fn ppm(ppb: Int) -> Int {
  claim every limit: Int { (result > limit) == (ppb > limit * 1000) }

  ppb.ceil_div(air.ppb_per_ppm)
}

pub fn peak_ppm(samples: [Sample]) -> Int {
  ppm(samples.map(sample => sample.peak).max() else panic("a day or a class has a minute"))
}

pub fn minutes_over(gym: Gym, samples: [Sample]) -> Int {
  samples.count(sample => sample.is_over(gym.limit_ppm))
}

// Returns the air in a class's room while it runs.
pub fn during(gym: Gym, outcome: Day, class: Class) -> [Sample] {
  outcome.rooms[class.room][class.start - gym.hours.opens..class.end() - gym.hours.opens]
}

// Returns the worst air that each class breathes, in ppm.
pub fn class_peaks(gym: Gym, outcome: Day, classes: [Class]) -> List<Int> {
  classes.map(class => peak_ppm(during(gym, outcome, class)))
}
