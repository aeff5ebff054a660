// Runs a whole day, from opening to closing. Every report and every suggestion comes from here.
import ./air { Air }
import ./building { Building }
import ./clock { Minute }
import ./fans { Control, Fan, Ppm, Run }
import ./timetable { Class, Hours }

// What a plan has to take as given.
pub data Gym {
  building: Building,
  hours: Hours,
  control: Control,
  outdoor_ppm: Ppm,
  limit_ppm: Ppm,
}

// What a plan may change. `fan_starts` has a list for each fan, which applies under either control.
pub data Schedule { classes: List<Class>, fan_starts: List<List<Run>> }

// One minute in one room, in parts per billion including outdoor air. `first` and `reading` are
// from the start of the minute, and `peak` is the highest at any of its steps, both ends included.
pub data Sample { first: Int, peak: Int, reading: Int }

// Each room and each fan has a list, with an item for each minute since opening.
pub data Day { rooms: List<List<Sample>>, stages: List<List<Size>> }

// Fans choose their stages at the start of each minute, and the air moves in shorter steps.
pub fn run(gym: Gym, schedule: Schedule) -> Day {
  rooms = gym.building.rooms
  outdoor = gym.outdoor_ppm * air.ppb_per_ppm
  var indoor = Air.new(rooms.map(room => room.volume))
  var readings = List.filled(rooms.size, outdoor)
  var sensed: List<Size> = List.filled(gym.building.fans.size, 0), stages = copy sensed
  var day = Day { rooms: List.filled(rooms.size, []), stages: List.filled(stages.size, []) }

  for minute in gym.hours.opens..gym.hours.closes {
    for at, fan in gym.building.fans {
      sensed[at] = fan.sensed_stage(sensed[at], readings)
      stages[at] = chosen_stage(fan, gym.control, sensed[at], schedule.fan_starts[at], minute)
      day.stages[at].push(stages[at])
    }

    flows = gym.building.flows(stages)
    exhaled = timetable.exhaled(schedule.classes, rooms.size, minute)
    var samples = List.filled_by(rooms.size, room => {
      level = outdoor + indoor.levels[room]
      Sample { first: level, peak: level, reading: readings[room] }
    })

    for _ in 0..air.steps_per_minute {
      indoor.step(flows, exhaled)
      for at, room in rooms {
        level = outdoor + indoor.levels[at]
        samples[at].peak = max(samples[at].peak, level)
        if room.sensor_lag is some(lag) {
          readings[at] = fans.next_reading(readings[at], level, lag)
        }
      }
    }

    for room, sample in samples { day.rooms[room].push(sample) }
  }

  day
}

// A fan with no sensor stays on its timer under sensor control.
fn chosen_stage(fan: Fan, control: Control, sensed: Size, starts: [Run], minute: Minute) -> Size {
  // Starts always apply. Otherwise a fan obeys its sensors or its timer, and never both.
  claim result == match (control, fan.controller) {
    (:sensors, some(_)) => max(sensed, fans.timed_stage(starts, minute))
    (:sensors, none) | (:timers, _) =>
      max(fans.timed_stage(fan.timer, minute), fans.timed_stage(starts, minute))
  }

  follows_sensor = control is :sensors and fan.controller is not none
  usual = if follows_sensor { sensed } else { fans.timed_stage(fan.timer, minute) }
  max(usual, fans.timed_stage(starts, minute))
}

pub fn Sample.is_over(self, limit_ppm: Ppm) -> Bool { @peak > limit_ppm * air.ppb_per_ppm }

pub fn Day.is_within(self, limit_ppm: Ppm) -> Bool {
  claim result == every samples in @rooms {
    every sample in samples { sample.peak <= limit_ppm * 1000 }
  }

  not @rooms.any(samples => samples.any(sample => sample.is_over(limit_ppm)))
}

// Reruns the whole day, and returns true if no room is ever over the limit.
pub fn passes(gym: Gym, schedule: Schedule) -> Bool { run(gym, schedule).is_within(gym.limit_ppm) }

// How far a day is from passing: the amount over the limit, added up over every room and minute.
pub fn excess(gym: Gym, schedule: Schedule) -> i128 {
  var total = i128(0)
  for samples in run(gym, schedule).rooms {
    for sample in samples {
      total += max(sample.peak - gym.limit_ppm * air.ppb_per_ppm, 0)
    }
  }

  total
}
