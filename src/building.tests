fn two_rooms() -> List<Room> {
  [Room { name: "Cycling", volume: 200 }, Room { name: "Yoga", volume: 100 }]
}

fn through(room: Size, supply: airflow.Rate, exhaust: airflow.Rate) -> List<Flow> {
  [
    Flow { from: :outside, to: :room(room), rate: supply },
    Flow { from: :room(room), to: :outside, rate: exhaust },
  ]
}

fn fan(name: Str, stages: [List<Flow>]) -> Fan {
  Fan { name, stages: stages.map(flows => Stage { flows, watts: 0 }), timer: [], controller: none }
}

test "constant flows that don't balance are refused, with the room" {
  expect Building.new(two_rooms(), through(1, 50, 40), []) fails Imbalance {
    room: "Yoga",
    running: none,
    inflow: 50,
    outflow: 40,
  }
}

test "a fan is refused if even one of its stages doesn't balance" {
  roof = fan("Roof", [through(1, 100, 100), through(1, 200, 250)])
  expect Building.new(two_rooms(), through(1, 50, 50), [roof]) fails Imbalance {
    room: "Yoga",
    running: some(FanStage { fan: "Roof", stage: 2 }),
    inflow: 250,
    outflow: 300,
  }
}

test "two fans that only balance together are refused, since one may run alone" {
  pair = [fan("In", [through(0, 100, 0)]), fan("Out", [through(0, 0, 100)])]
  expect Building.new(two_rooms(), [], pair) fails Imbalance { room: "Cycling", .. }
}

test "a stage replaces the one below it" {
  roof = fan("Roof", [through(1, 300, 300), through(1, 200, 200)])
  building = Building.new(two_rooms(), through(1, 50, 50), [roof])
  expect [0, 1, 2].map(stage => airflow.inflow(building.flows([stage]), 1)) == [50, 350, 250]
  expect [0, 1].map(room => greatest_outflow(building.constant_flows, building.fans, room))
    == [0, 350]
}

test "a room may lose its whole volume in a step, with every fan counted, and no more" {
  // Yoga holds 100 cubic meters, and there are 720 steps in an hour.
  pair = [
    fan("Roof", [through(1, 40_000, 40_000), through(1, 5, 5)]),
    fan("Wall", [through(1, 30_000, 30_000)]),
  ]

  expect Building.new(two_rooms(), through(1, 2000, 2000), pair) succeeds
  expect Building.new(two_rooms(), through(1, 2001, 2001), pair) fails TooFast { room: "Yoga" }
}
