// A building whose airflows are known to balance. This module has the only way to make one.
import ./air { Volume }
import ./airflow { Flow, is_balanced, surplus }
import ./fans { Fan, LagSeconds }

// `sensor_lag` is none if the room has no wall sensor.
pub data Room { name: Text, volume: Volume, sensor_lag: LagSeconds? = none }

// `constant_flows` go through doors, and through the ducts that no fan controls. A fan may be in
// any stage whatever the others are in, so each stage has to balance by itself.
pub type Building {
  pub readonly rooms: List<Room>,
  pub readonly constant_flows: List<Flow>,
  pub readonly fans: List<Fan>,
}
  claim all_balance(@rooms.size, @constant_flows, @fans)

pub spec fn all_balance(room_count: Int, constant_flows: [Flow], fans: [Fan]) -> Bool {
  is_balanced(constant_flows, room_count) and every fan in fans {
    every stage in fan.stages { is_balanced(stage.flows, room_count) }
  }
}

// The rates are the room's totals while the one fan is in that stage, or while every fan is off.
pub data Imbalance { room: Text, running: FanStage?, inflow: Int, outflow: Int }
pub data FanStage { fan: Text, stage: Size }

pub fn Building.new(
  take rooms: List<Room>,
  take constant_flows: List<Flow>,
  take fans: List<Fan>,
) -> Building {
  claim succeeds == all_balance(old rooms.size, old constant_flows, old fans)

  check_balance(rooms, [], constant_flows, none)
  for fan in fans {
    for at, stage in fan.stages {
      check_balance(rooms, constant_flows, stage.flows, FanStage { fan: fan.name, stage: at + 1 })
    }
  }

  Building { rooms, constant_flows, fans }
}

// `balanced` has already been checked, and only counts toward the totals that are reported.
fn check_balance(rooms: [Room], balanced: [Flow], flows: [Flow], running: FanStage?) {
  claim succeeds == is_balanced(flows, rooms.size)

  room = airflow.unbalanced_room(flows, rooms.size) else return
  fail Imbalance {
    room: rooms[room].name,
    running,
    inflow: airflow.inflow(balanced + flows, room),
    outflow: airflow.outflow(balanced + flows, room),
  }
}

// Returns all the air that moves while each fan is in the given stage.
pub fn Building.flows(self, stages: [Size]) -> List<Flow> {
  require stages.size == @fans.size

  // No combination of stages pumps a room up or drains it.
  claim is_balanced(result, @rooms.size)

  var flows = @constant_flows
  for at, fan in @fans { flows.append(fan.flows(stages[at])) }
  flows
}

// Returns the most air that can leave a room, with each fan in the stage that draws the most.
pub fn Building.greatest_outflow(self, room: Size) -> Int {
  airflow.outflow(@constant_flows, room)
    + @fans.sum(fan => fan.stages.map(stage => airflow.outflow(stage.flows, room)).max() else 0)
}
