// The gym as a day is being run, and how it's taken through one minute.
part of day

// `sensed` has the stage that each fan's sensors call for, and `stages` the one that it's in.
type Simulation { indoor: Air, readings: List<Int>, sensed: List<Size>, stages: List<Size> }

spec fn Simulation.fits(self, gym: Gym) -> Bool {
  @indoor.volumes == gym.building.rooms.map(room => room.volume)
    and @readings.size == gym.building.rooms.size
    and @sensed.size == gym.building.fans.size
    and @stages.size == gym.building.fans.size
}

spec fn Simulation.state(self) -> State {
  State {
    amounts: @indoor.amounts,
    vented: @indoor.vented,
    readings: @readings,
    sensed: @sensed.map(stage => Int(stage)),
    stages: @stages.map(stage => Int(stage)),
  }
}

spec fn Simulation.total(self) -> Int { @indoor.amounts.sum() + @indoor.vented }

fn Simulation.new(gym: Gym) -> Simulation {
  claim result.total() == 0
  claim result.fits(gym) and result.state() == equations.at_opening(gym)

  off: List<Size> = List.filled(gym.building.fans.size, 0)
  Simulation {
    indoor: Air.new(gym.building.rooms.map(room => room.volume)),
    readings: List.filled(gym.building.rooms.size, gym.outdoor_ppm * air.ppb_per_ppm),
    sensed: off,
    stages: off,
  }
}

fn Simulation.set_fans(edit self, gym: Gym, schedule: Schedule, minute: Minute) {
  proved require @fits(gym)

  claim @fits(gym)
  claim @state() == equations.with_fans_set(gym, schedule, (old self).state(), minute)

  for at, fan in gym.building.fans {
    invariant every done in 0..at {
      @sensed[done] == equations.sensed_by(gym, done, (old @sensed)[done], @readings)
        and @stages[done] == equations.stage_of(gym, schedule, done, @sensed[done], minute)
    }

    @sensed[at] = fan.sensed_stage(@sensed[at], @readings)
    @stages[at] = chosen_stage(fan, gym.control, @sensed[at], schedule.fan_starts[at], minute)
  }
}

// Moves the air through one minute, and returns each room's sample.
fn Simulation.run_minute(edit self, gym: Gym, schedule: Schedule, minute: Minute) -> List<Sample> {
  spec elapsed = minute - gym.hours.opens
  proved require @fits(gym) and @state() == state_at(gym, schedule, elapsed, 0)

  claim @fits(gym) and @state() == state_at(gym, schedule, elapsed, air.steps_per_minute)
  claim @total()
    == (old self).total() + schedule.classes.sum(class => breath(class, minute)) * amount_per_minute
  claim every sample in result { gym.outdoor_ppm * 1000 <= sample.first <= sample.peak }
  claim result.size == gym.building.rooms.size
  claim every room, sample in result { is_sample_of(sample, gym, schedule, room, elapsed) }

  outdoor = gym.outdoor_ppm * air.ppb_per_ppm
  flows = gym.building.flows(@stages)
  exhaled = timetable.exhaled(schedule.classes, gym.building.rooms.size, minute)
  var samples = List.filled_by(gym.building.rooms.size, room => {
    level = outdoor + @indoor.levels[room]
    Sample { first: level, peak: level, reading: @readings[room] }
  })

  for step in 0..air.steps_per_minute {
    invariant @state() == state_at(gym, schedule, elapsed, step)
    invariant @total() == (old self).total() + exhaled.sum() * step * air.amount_per_liter
    invariant every room, sample in samples {
      sample.first == ppb_at(gym, schedule, room, elapsed, 0)
        and sample.reading == (old @readings)[room]
        and sample.peak == equations.peak_until(gym, schedule, room, elapsed, step)
    }

    spec before = self
    @indoor.step(flows, exhaled)
    follow_air(gym, @indoor, edit @readings, edit samples)
    proof is_one_step(gym, schedule.classes, minute, before, self)
  }

  samples
}

// Brings each room's sensor and peak up to date after a step.
fn follow_air(gym: Gym, indoor: Air, edit readings: List<Int>, edit samples: List<Sample>) {
  proved require indoor.volumes == gym.building.rooms.map(room => room.volume)
  proved require readings.size == gym.building.rooms.size and samples.size == readings.size

  claim readings.size == old readings.size and samples.size == old samples.size
  claim every room, reading in old readings {
    readings[room] == equations.lagged(gym, indoor.amounts, room, reading)
  }

  claim every room, sample in old samples {
    samples[room].first == sample.first
      and samples[room].reading == sample.reading
      and samples[room].peak == max(sample.peak, equations.ppb_in(gym, indoor.amounts, room))
  }

  for at, room in gym.building.rooms {
    level = gym.outdoor_ppm * air.ppb_per_ppm + indoor.levels[at]
    samples[at].peak = max(samples[at].peak, level)
    if room.sensor_lag is some(lag) { readings[at] = fans.next_reading(readings[at], level, lag) }
  }
}

// What `Air.step` and `follow_air` claim adds up to one step of the equations.
proof fn is_one_step(gym: Gym, classes: [Class], minute: Int, was: Simulation, now: Simulation) {
  spec flows = building.flows_with(gym.building, was.state().stages, gym.building.fans.size)

  require was.fits(gym) and now.fits(gym) and now.sensed == was.sensed and now.stages == was.stages
  require now.indoor.vented == was.indoor.vented + air.escaping(flows, was.indoor.levels)
  require every room, amount in was.indoor.amounts {
    now.indoor.amounts[room]
      == amount
        + timetable.exhaled_in(classes, room, minute) * air.amount_per_liter
        + air.arriving(flows, was.indoor.levels, room)
        - airflow.drawn_from(flows, room) * was.indoor.levels[room]
  }

  require every room, reading in was.readings {
    now.readings[room] == equations.lagged(gym, now.indoor.amounts, room, reading)
  }

  claim now.state() == equations.stepped(gym, classes, was.state(), minute)
}

fn chosen_stage(fan: Fan, control: Control, sensed: Size, starts: [Run], minute: Minute) -> Size {
  // Starts always apply. Otherwise a fan obeys its sensors or its timer, and never both.
  claim result == match (control, fan.controller) {
    (:sensors, some(_)) => max(sensed, fans.timed_stage(starts, minute))
    (:sensors, none) | (:timers, _) =>
      max(fans.timed_stage(fan.timer, minute), fans.timed_stage(starts, minute))
  }

  usual = if fan.follows_timer(control) { fans.timed_stage(fan.timer, minute) } else { sensed }
  max(usual, fans.timed_stage(starts, minute))
}
