// Runs a whole day, from opening to closing. Every report and every suggestion comes from here.
import ./air { Air }
import ./airflow
import ./building { Building }
import ./clock { Minute }
import ./equations { State, ppb_at, state_at }
import ./fans { Control, Fan, Ppm, Run }
import ./timetable { Class, Hours, breath, breath_before }

// What a person who exhales one liter an hour adds in a minute.
const amount_per_minute = air.amount_per_liter * air.steps_per_minute

// What a plan has to take as given.
pub data Gym {
  building: Building,
  hours: Hours,
  control: Control,
  outdoor_ppm: Ppm,
  limit_ppm: Ppm,
}

// What a plan may change. `fan_starts` has a list for each fan, which applies under either control.
pub data Schedule { classes: List<Class>, fan_starts: List<List<Run>> }

// One minute in one room, in parts per billion including outdoor air. `first` and `reading` are
// from the start of the minute, and `peak` is the highest at any of its steps, both ends included.
pub data Sample { first: Int, peak: Int, reading: Int }

// Each room and each fan has a list, with an item for each minute since opening.
pub data Day { rooms: List<List<Sample>>, stages: List<List<Size>> }

// Fans choose their stages at the start of each minute, and the air moves in shorter steps.
pub fn run(gym: Gym, schedule: Schedule) -> Day {
  // There's a sample for every room and every minute, and it's what the equations give.
  claim result.rooms.size == gym.building.rooms.size
  claim every room, samples in result.rooms {
    samples.size == gym.hours.closes - gym.hours.opens
      and every elapsed, sample in samples { is_sample_of(sample, gym, schedule, room, elapsed) }
  }

  // The same goes for each fan's stages.
  claim result.stages.size == gym.building.fans.size
  claim every fan, stages in result.stages {
    stages.size == gym.hours.closes - gym.hours.opens and every elapsed, stage in stages {
      state_at(gym, schedule, elapsed, 0).stages.get(fan) == Int(stage)
    }
  }

  // Everyone in every class is counted for its whole length, and none of their breath is lost.
  claim if timetable.is_runnable(schedule.classes, gym.hours) {
    equations.accounted_for(gym, schedule)
      == schedule.classes.sum(class => class.people * class.effort.liters_per_hour * class.minutes)
        * amount_per_minute
  }

  claim result.is_within(gym.limit_ppm) == equations.stays_within_limit(gym, schedule)

  // No room is ever cleaner than outdoors.
  claim every samples in result.rooms {
    every sample in samples { gym.outdoor_ppm * 1000 <= sample.first <= sample.peak }
  }

  var now = Simulation.new(gym)
  var day = Day {
    rooms: List.filled(gym.building.rooms.size, []),
    stages: List.filled(gym.building.fans.size, []),
  }

  for minute in gym.hours.opens..gym.hours.closes {
    invariant now.fits(gym)
    invariant if timetable.is_runnable(schedule.classes, gym.hours) {
      now.total() == schedule.classes.sum(class => breath_before(class, minute)) * amount_per_minute
    }

    invariant every samples in day.rooms {
      every sample in samples { gym.outdoor_ppm * 1000 <= sample.first <= sample.peak }
    }

    invariant now.state()
      == if minute == gym.hours.opens {
        equations.at_opening(gym)
      } else {
        state_at(gym, schedule, minute - gym.hours.opens - 1, air.steps_per_minute)
      }

    invariant day.rooms.size == gym.building.rooms.size
      and day.stages.size == gym.building.fans.size
    invariant every room, samples in day.rooms {
      samples.size == minute - gym.hours.opens
        and every elapsed, sample in samples { is_sample_of(sample, gym, schedule, room, elapsed) }
    }

    invariant every fan, stages in day.stages {
      stages.size == minute - gym.hours.opens and every elapsed, stage in stages {
        state_at(gym, schedule, elapsed, 0).stages.get(fan) == Int(stage)
      }
    }

    now.set_fans(gym, schedule, minute)
    prove now.state() == state_at(gym, schedule, minute - gym.hours.opens, 0)
    push_each(edit day.stages, now.stages)
    samples = now.run_minute(gym, schedule, minute)
    push_each(edit day.rooms, samples)
    proof timetable.breaths_add_up(schedule.classes, minute)
  }

  proof peaks_decide(gym, schedule, day)
  day
}

pub spec fn is_sample_of(
  sample: Sample,
  gym: Gym,
  schedule: Schedule,
  room: Int,
  elapsed: Int,
) -> Bool {
  sample.first == ppb_at(gym, schedule, room, elapsed, 0)
    and state_at(gym, schedule, elapsed, 0).readings.get(room) == sample.reading
    and sample.peak == equations.peak_until(gym, schedule, room, elapsed, air.steps_per_minute)
}

fn push_each<T: Plain + Equal>(edit lists: List<List<T>>, items: [T]) {
  require items.size == lists.size

  claim lists.size == items.size
  claim every at, item in items { lists[at] == (old lists)[at] + [item] }

  for at, item in items { lists[at].push(item) }
}

// `sensed` has the stage that each fan's sensors call for, and `stages` the one that it's in.
type Simulation { indoor: Air, readings: List<Int>, sensed: List<Size>, stages: List<Size> }

spec fn Simulation.fits(self, gym: Gym) -> Bool {
  @indoor.volumes == gym.building.rooms.map(room => room.volume)
    and @readings.size == gym.building.rooms.size
    and @sensed.size == gym.building.fans.size
    and @stages.size == gym.building.fans.size
}

spec fn Simulation.state(self) -> State {
  State {
    amounts: @indoor.amounts,
    vented: @indoor.vented,
    readings: @readings,
    sensed: @sensed.map(stage => Int(stage)),
    stages: @stages.map(stage => Int(stage)),
  }
}

spec fn Simulation.total(self) -> Int { @indoor.amounts.sum() + @indoor.vented }

fn Simulation.new(gym: Gym) -> Simulation {
  claim result.total() == 0
  claim result.fits(gym) and result.state() == equations.at_opening(gym)

  off: List<Size> = List.filled(gym.building.fans.size, 0)
  Simulation {
    indoor: Air.new(gym.building.rooms.map(room => room.volume)),
    readings: List.filled(gym.building.rooms.size, gym.outdoor_ppm * air.ppb_per_ppm),
    sensed: off,
    stages: off,
  }
}

fn Simulation.set_fans(edit self, gym: Gym, schedule: Schedule, minute: Minute) {
  proved require @fits(gym)

  claim @fits(gym)
  claim @state() == equations.with_fans_set(gym, schedule, (old self).state(), minute)

  for at, fan in gym.building.fans {
    invariant every done in 0..at {
      @sensed[done] == equations.sensed_by(gym, done, (old @sensed)[done], @readings)
        and @stages[done] == equations.stage_of(gym, schedule, done, @sensed[done], minute)
    }

    @sensed[at] = fan.sensed_stage(@sensed[at], @readings)
    @stages[at] = chosen_stage(fan, gym.control, @sensed[at], schedule.fan_starts[at], minute)
  }
}

// Moves the air through one minute, and returns each room's sample.
fn Simulation.run_minute(edit self, gym: Gym, schedule: Schedule, minute: Minute) -> List<Sample> {
  spec elapsed = minute - gym.hours.opens
  proved require @fits(gym) and @state() == state_at(gym, schedule, elapsed, 0)

  claim @fits(gym) and @state() == state_at(gym, schedule, elapsed, air.steps_per_minute)
  claim @total()
    == (old self).total() + schedule.classes.sum(class => breath(class, minute)) * amount_per_minute
  claim every sample in result { gym.outdoor_ppm * 1000 <= sample.first <= sample.peak }
  claim result.size == gym.building.rooms.size
  claim every room, sample in result { is_sample_of(sample, gym, schedule, room, elapsed) }

  outdoor = gym.outdoor_ppm * air.ppb_per_ppm
  flows = gym.building.flows(@stages)
  exhaled = timetable.exhaled(schedule.classes, gym.building.rooms.size, minute)
  var samples = List.filled_by(gym.building.rooms.size, room => {
    level = outdoor + @indoor.levels[room]
    Sample { first: level, peak: level, reading: @readings[room] }
  })

  for step in 0..air.steps_per_minute {
    invariant @state() == state_at(gym, schedule, elapsed, step)
    invariant @total() == (old self).total() + exhaled.sum() * step * air.amount_per_liter
    invariant every room, sample in samples {
      sample.first == ppb_at(gym, schedule, room, elapsed, 0)
        and sample.reading == (old @readings)[room]
        and sample.peak == equations.peak_until(gym, schedule, room, elapsed, step)
    }

    spec before = self
    @indoor.step(flows, exhaled)
    follow_air(gym, @indoor, edit @readings, edit samples)
    proof is_one_step(gym, schedule.classes, minute, before, self)
  }

  samples
}

// Brings each room's sensor and peak up to date after a step.
fn follow_air(gym: Gym, indoor: Air, edit readings: List<Int>, edit samples: List<Sample>) {
  proved require indoor.volumes == gym.building.rooms.map(room => room.volume)
  proved require readings.size == gym.building.rooms.size and samples.size == readings.size

  claim readings.size == old readings.size and samples.size == old samples.size
  claim every room, reading in old readings {
    readings[room] == equations.lagged(gym, indoor.amounts, room, reading)
  }

  claim every room, sample in old samples {
    samples[room].first == sample.first
      and samples[room].reading == sample.reading
      and samples[room].peak == max(sample.peak, equations.ppb_in(gym, indoor.amounts, room))
  }

  for at, room in gym.building.rooms {
    level = gym.outdoor_ppm * air.ppb_per_ppm + indoor.levels[at]
    samples[at].peak = max(samples[at].peak, level)
    if room.sensor_lag is some(lag) { readings[at] = fans.next_reading(readings[at], level, lag) }
  }
}

// What `Air.step` and `follow_air` claim adds up to one step of the equations.
proof fn is_one_step(gym: Gym, classes: [Class], minute: Int, was: Simulation, now: Simulation) {
  spec flows = building.flows_with(gym.building, was.state().stages, gym.building.fans.size)

  require was.fits(gym) and now.fits(gym) and now.sensed == was.sensed and now.stages == was.stages
  require now.indoor.vented == was.indoor.vented + air.escaping(flows, was.indoor.levels)
  require every room, amount in was.indoor.amounts {
    now.indoor.amounts[room]
      == amount
        + timetable.exhaled_in(classes, room, minute) * air.amount_per_liter
        + air.arriving(flows, was.indoor.levels, room)
        - airflow.drawn_from(flows, room) * was.indoor.levels[room]
  }

  require every room, reading in was.readings {
    now.readings[room] == equations.lagged(gym, now.indoor.amounts, room, reading)
  }

  claim now.state() == equations.stepped(gym, classes, was.state(), minute)
}

// A fan with no sensor stays on its timer under sensor control.
fn chosen_stage(fan: Fan, control: Control, sensed: Size, starts: [Run], minute: Minute) -> Size {
  // Starts always apply. Otherwise a fan obeys its sensors or its timer, and never both.
  claim result == match (control, fan.controller) {
    (:sensors, some(_)) => max(sensed, fans.timed_stage(starts, minute))
    (:sensors, none) | (:timers, _) =>
      max(fans.timed_stage(fan.timer, minute), fans.timed_stage(starts, minute))
  }

  follows_sensor = control is :sensors and fan.controller is not none
  usual = if follows_sensor { sensed } else { fans.timed_stage(fan.timer, minute) }
  max(usual, fans.timed_stage(starts, minute))
}

pub fn Sample.is_over(self, limit_ppm: Ppm) -> Bool { @peak > limit_ppm * air.ppb_per_ppm }

pub fn Day.is_within(self, limit_ppm: Ppm) -> Bool {
  claim result == every samples in @rooms {
    every sample in samples { sample.peak <= limit_ppm * 1000 }
  }

  not @rooms.any(samples => samples.any(sample => sample.is_over(limit_ppm)))
}

// Reruns the whole day, and returns true if no room is ever over the limit.
pub fn passes(gym: Gym, schedule: Schedule) -> Bool {
  claim result == equations.stays_within_limit(gym, schedule)

  run(gym, schedule).is_within(gym.limit_ppm)
}

proof fn peaks_decide(gym: Gym, schedule: Schedule, outcome: Day) {
  require outcome.rooms.size == gym.building.rooms.size
  require every room, samples in outcome.rooms {
    samples.size == gym.hours.closes - gym.hours.opens
      and every elapsed, sample in samples { is_sample_of(sample, gym, schedule, room, elapsed) }
  }

  claim equations.stays_within_limit(gym, schedule) == every samples in outcome.rooms {
    every sample in samples { sample.peak <= gym.limit_ppm * 1000 }
  }
}

// How far a day is from passing: the amount over the limit, added up over every room and minute.
pub fn excess(gym: Gym, schedule: Schedule) -> i128 {
  var total = i128(0)
  for samples in run(gym, schedule).rooms {
    for sample in samples {
      total += max(sample.peak - gym.limit_ppm * air.ppb_per_ppm, 0)
    }
  }

  total
}
