// Moves carbon dioxide between well-mixed rooms, five seconds at a time.
//
// Only the exhaled carbon dioxide is tracked, so outdoor air counts as zero. A *level* is in parts
// per billion above outdoor air. An *amount* is a level times a volume times `steps_per_hour`. In
// those units, what a flow carries in a step is just its rate times a level, so nothing is lost to
// rounding, and a rerun gives exactly the same answer.
import ./airflow { Flow, drawn_from, is_balanced, surplus }

pub const step_seconds = 5
pub const steps_per_minute = 60 / step_seconds
pub const steps_per_hour = 60 * steps_per_minute
pub const ppb_per_ppm = 1000

// What a person who exhales one liter an hour adds in a step.
pub const amount_per_liter = 1_000_000

// In cubic meters.
pub type Volume = Int where 1 <= it <= 1_000_000

pub type Air {
  pub readonly volumes: List<Volume>,
  pub readonly amounts: List<Int>,
  pub readonly levels: List<Int>,
  // All that has left the building, in the units of an amount.
  pub readonly vented: Int = 0,
}
  claim @amounts.size == @volumes.size and @levels.size == @volumes.size
  // No room has less than outdoor air, and its level is what its amount comes to.
  claim every room, volume in @volumes {
    @amounts[room] >= 0 and @levels[room] == @amounts[room] / (volume * steps_per_hour)
  }

// A flow carries the air of the room that it comes from.
pub spec fn load_of(flow: Flow, levels: [Int]) -> Int {
  if flow.from is :room(from) { flow.rate * (levels.get(from) else 0) } else { 0 }
}

// What the flows bring to a room in one step.
pub spec fn arriving(flows: [Flow], levels: [Int], room: Int) -> Int {
  flows.sum(flow => if flow.to is :room(to) and to == room { load_of(flow, levels) } else { 0 })
}

// What the flows take out of the building in one step.
pub spec fn escaping(flows: [Flow], levels: [Int]) -> Int {
  flows.sum(flow => if flow.to is :outside { load_of(flow, levels) } else { 0 })
}

// Returns rooms that are full of outdoor air.
pub fn Air.new(volumes: [Volume]) -> Air {
  claim result.volumes == volumes and result.vented == 0
  claim every amount in result.amounts { amount == 0 }

  zeros = List.filled(volumes.size, 0)
  Air { volumes: copy volumes, amounts: zeros, levels: zeros }
}

// `exhaled` has the liters an hour that are breathed out in each room.
pub fn Air.step(edit self, flows: [Flow], exhaled: [Int]) {
  require exhaled.size == @amounts.size
  proved require every liters in exhaled { liters >= 0 }
  proved require is_balanced(flows, @volumes.size)
  proved require every room, volume in @volumes {
    drawn_from(flows, room) <= volume * steps_per_hour
  }

  claim @volumes == old @volumes

  // Each room gets what's exhaled in it and what flows into it, and loses what flows out.
  claim every room, amount in old @amounts {
    @amounts[room]
      == amount
        + exhaled[room] * amount_per_liter
        + arriving(flows, old @levels, room)
        - drawn_from(flows, room) * (old @levels)[room]
  }

  claim @vented == old @vented + escaping(flows, old @levels)

  // Only breathing makes air worse: an empty room never passes the worst that there was.
  claim every worst: Int {
    if every level in old @levels { level <= worst } {
      every room, liters in exhaled { liters > 0 or @levels[room] <= worst }
    }
  }

  // All that's exhaled is in a room or has gone outside.
  claim @amounts.sum() + @vented
    == (old @amounts).sum() + old @vented + exhaled.sum() * amount_per_liter

  for at, flow in flows {
    invariant @amounts.sum() + @vented == (old @amounts).sum() + old @vented
    invariant every room in 0..@amounts.size {
      @amounts[room]
        == (old @amounts)[room]
          + arriving(flows[..at], @levels, room)
          - drawn_from(flows[..at], room) * @levels[room]
    }

    :room(from) = flow.from else continue
    carried = flow.rate * @levels[from]
    @amounts[from] -= carried
    match flow.to {
      :room(to) => @amounts[to] += carried
      :outside => @vented += carried
    }
  }

  spec mixed = @amounts
  prove every room, volume in @volumes { mixed[room] >= 0 } by {
    mixing_evens_out(flows, @levels, room, (old @amounts)[room], volume * steps_per_hour)
  }

  prove every worst: Int {
    if every level in old @levels { level <= worst } {
      every room, volume in @volumes { mixed[room] / (volume * steps_per_hour) <= worst }
    }
  } by {
    prove every room, volume in @volumes { mixed[room] / (volume * steps_per_hour) <= worst } by {
      mixing_evens_out(flows, @levels, room, (old @amounts)[room], volume * steps_per_hour)
    }
  }

  for room, liters in exhaled {
    // Each room that's done has its mixed air and its own breath, and a level to match.
    invariant every done in 0..room {
      @amounts[done] == mixed[done] + exhaled[done] * amount_per_liter
        and @levels[done] == @amounts[done] / (@volumes[done] * steps_per_hour)
    }

    @amounts[room] += liters * amount_per_liter
    @levels[room] = @amounts[room] / (@volumes[room] * steps_per_hour)
  }
}

// Balanced flows leave a room somewhere between outdoor air and the worst room's. `capacity` is the
// amount that raises the room's level by one.
proof fn mixing_evens_out(flows: [Flow], levels: [Int], room: Int, amount: Int, capacity: Int) {
  require 0 <= room < levels.size and every level in levels { level >= 0 }
  require capacity > 0 and amount >= 0 and levels[room] == amount / capacity
  require surplus(flows, room) == 0 and drawn_from(flows, room) <= capacity

  spec mixed = amount + arriving(flows, levels, room) - drawn_from(flows, room) * levels[room]
  claim mixed >= 0
  claim every worst: Int {
    if every level in levels { level <= worst } { mixed / capacity <= worst }
  } by {
    arrivals_are_no_worse(flows, levels, room, worst)

    // The air that's swapped in is no worse than `worst`, and nor is the air that stays.
    prove (capacity - drawn_from(flows, room)) * (worst - levels[room]) >= 0
  }
}

proof fn arrivals_are_no_worse(flows: [Flow], levels: [Int], room: Int, worst: Int) {
  require worst >= 0 and every level in levels { level <= worst }

  claim arriving(flows, levels, room) <= (surplus(flows, room) + drawn_from(flows, room)) * worst

  if flows.last() is some(last) {
    arrivals_are_no_worse(flows[..flows.size - 1], levels, room, worst)
  }
}
