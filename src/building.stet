// A building whose airflows are known to balance, and to be slow enough to follow. This module has
// the only way to make one.
import ./air { Volume }
import ./airflow { Flow, drawn_from, is_balanced, surplus }
import ./fans { Fan, LagSeconds, Stage }

// `sensor_lag` is none if the room has no wall sensor.
pub data Room { name: Text, volume: Volume, sensor_lag: LagSeconds? = none }

// `constant_flows` go through doors, and through the ducts that no fan controls. A fan may be in
// any stage whatever the others are in, so each stage has to balance by itself.
pub type Building {
  pub readonly rooms: List<Room>,
  pub readonly constant_flows: List<Flow>,
  pub readonly fans: List<Fan>,
}
  claim all_balance(@rooms.size, @constant_flows, @fans)
  claim is_slow_enough(@rooms, @constant_flows, @fans)

pub spec fn all_balance(room_count: Int, constant_flows: [Flow], fans: [Fan]) -> Bool {
  is_balanced(constant_flows, room_count) and every fan in fans {
    every stage in fan.stages { is_balanced(stage.flows, room_count) }
  }
}

// No room can lose more than its volume in a step, even with each fan in its worst stage for it.
pub spec fn is_slow_enough(rooms: [Room], constant_flows: [Flow], fans: [Fan]) -> Bool {
  every at, room in rooms {
    drawn_from(constant_flows, at) + fans.sum(fan => most_drawn(fan.stages, at))
      <= room.volume * air.steps_per_hour
  }
}

spec fn most_drawn(stages: [Stage], room: Int) -> Int {
  claim result >= 0 and every stage in stages { drawn_from(stage.flows, room) <= result }

  last = stages.last() else return 0
  max(most_drawn(stages[..stages.size - 1], room), drawn_from(last.flows, room))
}

pub data TooFast { room: Text }

// The rates are the room's totals while the one fan is in that stage, or while every fan is off.
pub data Imbalance { room: Text, running: FanStage?, inflow: Int, outflow: Int }
pub data FanStage { fan: Text, stage: Size }

pub fn Building.new(
  take rooms: List<Room>,
  take constant_flows: List<Flow>,
  take fans: List<Fan>,
) -> Building {
  claim (fails Imbalance) == not all_balance(old rooms.size, old constant_flows, old fans)
  claim if all_balance(old rooms.size, old constant_flows, old fans) {
    succeeds == is_slow_enough(old rooms, old constant_flows, old fans)
  }

  claim if succeeds {
    result.rooms == old rooms
      and result.constant_flows == old constant_flows
      and result.fans == old fans
  }

  // The room that's named is one that doesn't balance.
  claim if fails Imbalance(imbalance) {
    any at, room in old rooms {
      room.name == imbalance.room and is_unbalanced(at, old constant_flows, old fans)
    }
  }

  check_balance(rooms, [], constant_flows, none)
  for fan in fans {
    for at, stage in fan.stages {
      check_balance(rooms, constant_flows, stage.flows, FanStage { fan: fan.name, stage: at + 1 })
    }
  }

  for at, room in rooms {
    if greatest_outflow(constant_flows, fans, at) > room.volume * air.steps_per_hour {
      fail TooFast { room: room.name }
    }
  }

  Building { rooms, constant_flows, fans }
}

pub spec fn is_unbalanced(room: Int, constant_flows: [Flow], fans: [Fan]) -> Bool {
  surplus(constant_flows, room) != 0 or any fan in fans {
    any stage in fan.stages { surplus(stage.flows, room) != 0 }
  }
}

// `balanced` has already been checked, and only counts toward the totals that are reported.
fn check_balance(rooms: [Room], balanced: [Flow], flows: [Flow], running: FanStage?) {
  claim succeeds == is_balanced(flows, rooms.size)
  claim if fails Imbalance(imbalance) {
    any at, room in rooms { room.name == imbalance.room and surplus(flows, at) != 0 }
  }

  room = airflow.unbalanced_room(flows, rooms.size) else return
  fail Imbalance {
    room: rooms[room].name,
    running,
    inflow: airflow.inflow(balanced + flows, room),
    outflow: airflow.outflow(balanced + flows, room),
  }
}

// The constant flows, and those of each of the first fans in its stage.
pub spec fn flows_with(building: Building, stages: [Int], fan_count: Int) -> [Flow] {
  if fan_count <= 0 { return building.constant_flows }
  earlier = flows_with(building, stages, fan_count - 1)
  fan = building.fans.get(fan_count - 1) else return earlier
  stage = fan.stages.get((stages.get(fan_count - 1) else 0) - 1) else return earlier
  earlier + stage.flows
}

// The air that leaves a room with every fan in the stage that draws the most from it.
pub spec fn Building.most_outflow(self, room: Int) -> Int {
  drawn_from(@constant_flows, room) + @fans.sum(fan => most_drawn(fan.stages, room))
}

pub proof fn draws_no_more(building: Building, stages: [Int], fan_count: Int, room: Int) {
  require 0 <= fan_count <= building.fans.size

  claim drawn_from(flows_with(building, stages, fan_count), room)
    <= drawn_from(building.constant_flows, room)
      + building.fans[..fan_count].sum(fan => most_drawn(fan.stages, room))

  if fan_count > 0 { draws_no_more(building, stages, fan_count - 1, room) }
}

// Returns all the air that moves while each fan is in the given stage.
pub fn Building.flows(self, stages: [Size]) -> List<Flow> {
  require stages.size == @fans.size

  claim result == flows_with(self, stages.map(stage => Int(stage)), @fans.size)

  // No combination of stages pumps a room up or drains it, or changes its air too fast.
  claim is_balanced(result, @rooms.size)
  claim every at, room in @rooms { drawn_from(result, at) <= room.volume * air.steps_per_hour }

  var flows = @constant_flows
  for at, fan in @fans {
    invariant flows == flows_with(self, stages.map(stage => Int(stage)), at)
    invariant is_balanced(flows, @rooms.size)
    invariant every room in 0..@rooms.size {
      drawn_from(flows, room)
        <= drawn_from(@constant_flows, room)
          + @fans[..at].sum(done => most_drawn(done.stages, room))
    }

    flows.append(fan.flows(stages[at]))
  }

  flows
}

// Returns the most air that can leave a room, with each fan in the stage that draws the most.
pub fn greatest_outflow(constant_flows: [Flow], fans: [Fan], room: Size) -> Int {
  claim result == drawn_from(constant_flows, room) + fans.sum(fan => most_drawn(fan.stages, room))

  var total = airflow.outflow(constant_flows, room)
  for fan in fans { total += greatest_draw(fan.stages, room) }
  total
}

fn greatest_draw(stages: [Stage], room: Size) -> Int {
  claim result == most_drawn(stages, room)

  var most = 0
  for stage in stages { most = max(most, airflow.outflow(stage.flows, room)) }
  most
}
