// Moves carbon dioxide between well-mixed rooms, five seconds at a time.
//
// Only the exhaled carbon dioxide is tracked, so outdoor air counts as zero. A *level* is in parts
// per billion above outdoor air. An *amount* is a level times a volume times `steps_per_hour`. In
// those units, what a flow carries in a step is just its rate times a level, so nothing is lost to
// rounding, and a rerun gives exactly the same answer.
import ./airflow { Flow }

pub const step_seconds = 5
pub const steps_per_minute = 60 / step_seconds
pub const steps_per_hour = 60 * steps_per_minute
pub const ppb_per_ppm = 1000

// What a person who exhales one liter an hour adds in a step.
const amount_per_liter = 1_000_000

// In cubic meters.
pub type Volume = Int where 1 <= it <= 1_000_000

pub type Air {
  volumes: List<Volume>,
  amounts: List<Int>,
  pub readonly levels: List<Int>,
  // All that has left the building, in the units of an amount.
  vented: Int = 0,
}

// Returns rooms that are full of outdoor air.
pub fn Air.new(volumes: [Volume]) -> Air {
  zeros = List.filled(volumes.size, 0)
  Air { volumes: copy volumes, amounts: zeros, levels: zeros }
}

// `exhaled` has the liters an hour that are breathed out in each room. No room may lose more than
// its volume in one step.
pub fn Air.step(edit self, flows: [Flow], exhaled: [Int]) {
  require exhaled.size == @amounts.size

  // All that's exhaled is in a room or has gone outside.
  claim @amounts.sum() + @vented
    == (old @amounts).sum() + old @vented + exhaled.sum() * amount_per_liter

  for flow in flows {
    :room(from) = flow.from else continue
    carried = flow.rate * @levels[from]
    @amounts[from] -= carried
    match flow.to {
      :room(to) => @amounts[to] += carried
      :outside => @vented += carried
    }
  }

  for room, liters in exhaled {
    @amounts[room] += liters * amount_per_liter
    @levels[room] = @amounts[room] / (@volumes[room] * steps_per_hour)
  }
}
