// Runs a whole day, from opening to closing. Every report and every suggestion comes from here.
part rerun, simulation

import ./air { Air }
import ./airflow
import ./building { Building }
import ./clock { Minute }
import ./equations { State, ppb_at, state_at }
import ./fans { Control, Fan, Ppm, Run }
import ./timetable { Changeover, Class, Hours, People, breath, breath_before }

// What a person who exhales one liter an hour adds in a minute.
const amount_per_minute = air.amount_per_liter * air.steps_per_minute

// What a plan has to take as given.
pub data Gym {
  building: Building,
  hours: Hours,
  control: Control,
  outdoor_ppm: Ppm,
  limit_ppm: Ppm,
  changeover: Changeover = 0,
}

// Classes may share a name and a time, but not a room as well.
pub fn Gym.label(self, class: Class) -> Text {
  "\"{class.name}\" at {clock.show(class.start)} in \"{@building.rooms[class.room].name}\""
}

// What a plan may change. `fan_starts` has a list for each fan, which applies under either control.
pub data Schedule { classes: List<Class>, fan_starts: List<List<Run>> }

// Changes the size of one class.
pub fn Schedule.with_people(take self, at: Size, people: People) -> Schedule {
  claim result.fan_starts == old @fan_starts
  claim result.classes.size == old @classes.size
  claim every other, class in old @classes {
    result.classes[other] == if other == at { Class { ..class, people } } else { class }
  }

  @classes[at].people = people
  self
}

// `sizes` has the people for each class.
pub fn Schedule.with_class_sizes(take self, sizes: [People]) -> Schedule {
  for at, people in sizes { @classes[at].people = people }
  self
}

// One minute in one room, in parts per billion including outdoor air. `first` and `reading` are
// from the start of the minute, and `peak` is the highest at any of its steps, both ends included.
pub data Sample { first: Int, peak: Int, reading: Int }

// Each room and each fan has a list, with an item for each minute since opening.
pub data Day { rooms: List<List<Sample>>, stages: List<List<Size>> }

// Fans choose their stages at the start of each minute, and the air moves in shorter steps.
pub fn run(gym: Gym, schedule: Schedule) -> Day {
  // There's a sample for every room and every minute, and it's what the equations give.
  claim result.rooms.size == gym.building.rooms.size
  claim every room, samples in result.rooms {
    samples.size == gym.hours.closes - gym.hours.opens
      and every elapsed, sample in samples { is_sample_of(sample, gym, schedule, room, elapsed) }
  }

  // The same goes for each fan's stages.
  claim result.stages.size == gym.building.fans.size
  claim every fan, stages in result.stages {
    stages.size == gym.hours.closes - gym.hours.opens and every elapsed, stage in stages {
      state_at(gym, schedule, elapsed, 0).stages.get(fan) == Int(stage)
    }
  }

  // Everyone in every class is counted for its whole length, and none of their breath is lost.
  claim if timetable.is_runnable(schedule.classes, gym.hours) {
    equations.accounted_for(gym, schedule)
      == schedule.classes.sum(class => class.people * class.effort.liters_per_hour * class.minutes)
        * amount_per_minute
  }

  // The samples show the day over the limit exactly when some step of it is.
  claim result.is_within(gym.limit_ppm) == equations.stays_within_limit(gym, schedule)

  // No room is ever cleaner than outdoors.
  claim every samples in result.rooms {
    every sample in samples { gym.outdoor_ppm * 1000 <= sample.first <= sample.peak }
  }

  var now = Simulation.new(gym)
  var day = Day {
    rooms: List.filled(gym.building.rooms.size, []),
    stages: List.filled(gym.building.fans.size, []),
  }

  for minute in gym.hours.opens..gym.hours.closes {
    invariant now.fits(gym)
    invariant if timetable.is_runnable(schedule.classes, gym.hours) {
      now.total() == schedule.classes.sum(class => breath_before(class, minute)) * amount_per_minute
    }

    invariant every samples in day.rooms {
      every sample in samples { gym.outdoor_ppm * 1000 <= sample.first <= sample.peak }
    }

    invariant now.state()
      == if minute == gym.hours.opens {
        equations.at_opening(gym)
      } else {
        state_at(gym, schedule, minute - gym.hours.opens - 1, air.steps_per_minute)
      }

    invariant day.rooms.size == gym.building.rooms.size
      and day.stages.size == gym.building.fans.size
    invariant every room, samples in day.rooms {
      samples.size == minute - gym.hours.opens
        and every elapsed, sample in samples { is_sample_of(sample, gym, schedule, room, elapsed) }
    }

    invariant every fan, stages in day.stages {
      stages.size == minute - gym.hours.opens and every elapsed, stage in stages {
        state_at(gym, schedule, elapsed, 0).stages.get(fan) == Int(stage)
      }
    }

    now.set_fans(gym, schedule, minute)
    prove now.state() == state_at(gym, schedule, minute - gym.hours.opens, 0)
    push_each(edit day.stages, now.stages)
    samples = now.run_minute(gym, schedule, minute)
    push_each(edit day.rooms, samples)
    proof timetable.breaths_add_up(schedule.classes, minute)
  }

  proof peaks_decide(gym, schedule, day)
  day
}

pub spec fn is_sample_of(
  sample: Sample,
  gym: Gym,
  schedule: Schedule,
  room: Int,
  elapsed: Int,
) -> Bool {
  sample.first == ppb_at(gym, schedule, room, elapsed, 0)
    and state_at(gym, schedule, elapsed, 0).readings.get(room) == sample.reading
    and sample.peak == equations.peak_until(gym, schedule, room, elapsed, air.steps_per_minute)
}

fn push_each<T: Plain + Equal>(edit lists: List<List<T>>, items: [T]) {
  require items.size == lists.size

  claim lists.size == items.size
  claim every at, item in items { lists[at] == (old lists)[at] + [item] }

  for at, item in items { lists[at].push(item) }
}

pub fn Sample.is_over(self, limit_ppm: Ppm) -> Bool { @peak > limit_ppm * air.ppb_per_ppm }

pub fn Day.is_within(self, limit_ppm: Ppm) -> Bool {
  claim result == every samples in @rooms {
    every sample in samples { sample.peak <= limit_ppm * 1000 }
  }

  not @rooms.any(samples => samples.any(sample => sample.is_over(limit_ppm)))
}

// Reruns the whole day, and returns true if no room is ever over the limit. It stops once one is.
pub fn passes(gym: Gym, schedule: Schedule) -> Bool {
  claim result == equations.stays_within_limit(gym, schedule)

  Rerun.new(gym, copy schedule).passes()
}

proof fn peaks_decide(gym: Gym, schedule: Schedule, outcome: Day) {
  require outcome.rooms.size == gym.building.rooms.size
  require every room, samples in outcome.rooms {
    samples.size == gym.hours.closes - gym.hours.opens
      and every elapsed, sample in samples { is_sample_of(sample, gym, schedule, room, elapsed) }
  }

  claim equations.stays_within_limit(gym, schedule) == every samples in outcome.rooms {
    every sample in samples { sample.peak <= gym.limit_ppm * 1000 }
  }
}

// How far a day is from passing: the amount over the limit, added up over every room and minute.
pub fn excess(gym: Gym, schedule: Schedule) -> i128 {
  var total = i128(0)
  for samples in run(gym, schedule).rooms {
    for sample in samples {
      total += max(sample.peak - gym.limit_ppm * air.ppb_per_ppm, 0)
    }
  }

  total
}
