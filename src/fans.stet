// Fans, and the timers and wall sensors that choose their stages. Stage 0 is off.
import ./air
import ./airflow { Flow }
import ./clock { Minute }

pub type Ppm = Int where 0 <= it <= 1_000_000
pub type Watts = Int where 0 <= it <= 1_000_000
pub type LagSeconds = Int where 0 <= it <= 3600

// The minutes between the marks of a fan's time clock, which are counted from midnight.
pub type ClockStep = Int where it is 5 | 10 | 15 | 20 | 30 | 60, "must be 5, 10, 15, 20, 30 or 60"

pub type Control = timers | sensors

// A stage switches on when the reading reaches `on_ppm`, and stays on until it falls to `off_ppm`.
pub data Thresholds { on_ppm: Ppm, off_ppm: Ppm } where off_ppm < on_ppm

// `flows` is all the air that the fan moves in this stage, and isn't added to a lower stage's.
pub data Stage { flows: List<Flow>, watts: Watts }

// The fan runs in at least this stage, from the start of one minute until the start of another.
pub data Run { from: Minute, until: Minute, stage: Size }

// Only such a run may be in a gym file.
pub spec fn is_valid_run(run: Run, stage_count: Int) -> Bool {
  run.from < run.until and 1 <= run.stage <= stage_count
}

// A fan follows the highest reading in `rooms`. It has thresholds for each of its stages.
pub data Controller { rooms: List<Size>, thresholds: List<Thresholds> }

pub data Fan {
  name: Text,
  stages: List<Stage>,
  timer: List<Run>,
  controller: Controller?,
  clock_step: ClockStep? = none,
}

pub fn Fan.flows(self, stage: Size) -> List<Flow> {
  if stage == 0 { [] } else { @stages[stage - 1].flows }
}

pub fn Fan.watts(self, stage: Size) -> Watts {
  if stage == 0 { 0 } else { @stages[stage - 1].watts }
}

// A fan with no sensor stays on its timer under sensor control.
pub fn Fan.follows_timer(self, control: Control) -> Bool {
  control is :timers or @controller is none
}

pub spec fn highest_run(runs: [Run], minute: Int) -> Int {
  claim result >= 0 and every run in runs {
    if run.from <= minute < run.until { result >= run.stage }
  }

  claim result == 0 or any run in runs { run.from <= minute < run.until and run.stage == result }

  last = runs.last() else return 0
  earlier = highest_run(runs[..runs.size - 1], minute)
  if last.from <= minute < last.until { max(earlier, last.stage) } else { earlier }
}

// Returns the highest stage of the runs that cover this minute.
pub fn timed_stage(runs: [Run], minute: Int) -> Size {
  claim result == highest_run(runs, minute)

  var stage: Size = 0
  for run in runs {
    if run.from <= minute < run.until { stage = max(stage, run.stage) }
  }

  stage
}

// One sensor is enough to start a stage, and to hold it once it's on. Sensors show whole ppm.
pub spec fn is_called_for(
  controller: Controller,
  stage: Int,
  current: Int,
  readings: [Int],
) -> Bool {
  some(band) = controller.thresholds.get(stage - 1) else return false
  any room in controller.rooms {
    readings.get(room) is some(ppb)
      and (ppb / 1000 >= band.on_ppm or (stage <= current and ppb / 1000 > band.off_ppm))
  }
}

// The highest stage up to `top` that's called for, or 0 if none is.
pub spec fn highest_called_for(
  controller: Controller,
  top: Int,
  current: Int,
  readings: [Int],
) -> Int {
  claim result == 0 or (0 < result <= top and is_called_for(controller, result, current, readings))
  claim every higher in result + 1..top + 1 {
    not is_called_for(controller, higher, current, readings)
  }

  if top <= 0 { return 0 }
  if is_called_for(controller, top, current, readings) { return top }
  highest_called_for(controller, top - 1, current, readings)
}

// Returns the stage that the fan's sensors call for. `readings` has each room's, in parts per
// billion.
pub fn Fan.sensed_stage(self, current: Size, readings: [Int]) -> Size {
  claim if @controller is none { result == 0 }

  // The fan is in the highest stage that any of its sensors calls for.
  claim if @controller is some(controller) {
    result == highest_called_for(controller, controller.thresholds.size, current, readings)
  }

  some(controller) = @controller else return 0
  var highest = 0
  for at, room in controller.rooms {
    invariant highest >= 0 and every seen in controller.rooms[..at] {
      readings.get(seen) is some(ppb) and ppb <= highest
    }

    highest = max(highest, readings[room])
  }

  stage = stage_for_reading(controller.thresholds, current, highest / air.ppb_per_ppm)
  prove stage == 0 or is_called_for(controller, stage, current, readings)
  stage
}

// Returns the stage that a reading calls for, when the last one called for `current`.
fn stage_for_reading(thresholds: [Thresholds], current: Size, reading_ppm: Int) -> Size {
  claim result <= thresholds.size

  // A stage whose threshold is reached is always running, or a higher one is.
  claim every at, stage in thresholds {
    if reading_ppm >= stage.on_ppm { result > at }
  }

  // A fan doesn't speed up before its threshold, or slow down before the air has cleared.
  claim if result > current { reading_ppm >= thresholds[result - 1].on_ppm }
  claim if result < current <= thresholds.size { reading_ppm <= thresholds[current - 1].off_ppm }

  // A stage is held for just as long as the reading is above its `off_ppm`.
  claim every at, stage in thresholds {
    if at < current and reading_ppm > stage.off_ppm { result > at }
  }

  claim if result > 0 { reading_ppm > thresholds[result - 1].off_ppm }

  var chosen: Size = 0
  for at, stage in thresholds {
    is_held = at < current and reading_ppm > stage.off_ppm
    if reading_ppm >= stage.on_ppm or is_held { chosen = at + 1 }
  }

  chosen
}

// Returns a sensor's reading one step later. It closes 63% of a gap in `lag` seconds.
pub fn next_reading(reading: Int, level: Int, lag: LagSeconds) -> Int {
  // The reading moves toward the air, and never past it.
  claim min(reading, level) <= result <= max(reading, level)

  // A sensor with a lag never catches up in one step, and none ignores a gap of 1 ppm.
  claim (result == level) == (lag == 0 or reading == level)
  claim if (level - reading).abs() >= 1000 { result != reading }

  // What's left of the gap is `lag` parts in `lag + 5`, to within a part per billion.
  claim ((level - result) * (lag + 5) - (level - reading) * lag).abs() < lag + 5

  // `level` is from the end of the step, so dividing by the lag alone would make it a step too
  // quick.
  reading + (level - reading) * air.step_seconds / (lag + air.step_seconds)
}
