// Air that moves between rooms, and whether as much of it leaves each room as comes in.

// A room is named by its position in the building's list of rooms.
pub type Place = outside | room(Size)

// In cubic meters an hour. The bound is far above any gym's, and keeps the arithmetic in range.
pub type Rate = Int where 0 <= it <= 1_000_000

// Air that moves one way. A door is two of these, one in each direction.
pub data Flow { from: Place, to: Place, rate: Rate }

pub fn inflow(flows: [Flow], room: Size) -> Int {
  flows.sum(flow => if flow.to == :room(room) { Int(flow.rate) } else { 0 })
}

pub fn outflow(flows: [Flow], room: Size) -> Int {
  claim result == drawn_from(flows, room)

  flows.sum(flow => if flow.from == :room(room) { Int(flow.rate) } else { 0 })
}

// The air that leaves a room in an hour, in cubic meters.
pub spec fn drawn_from(flows: [Flow], room: Int) -> Int {
  flows.sum(flow => if flow.from is :room(from) and from == room { Int(flow.rate) } else { 0 })
}

// The air that a room would gain in an hour, in cubic meters.
pub spec fn surplus(flows: [Flow], room: Int) -> Int {
  flows.sum(flow => if flow.to is :room(to) and to == room { Int(flow.rate) } else { 0 })
    - drawn_from(flows, room)
}

pub spec fn is_balanced(flows: [Flow], room_count: Int) -> Bool {
  every room in 0..room_count { surplus(flows, room) == 0 }
}

// Returns the first room that gets more air than it loses, or less.
pub fn unbalanced_room(flows: [Flow], room_count: Size) -> Size? {
  claim (result is none) == is_balanced(flows, room_count)
  claim if result is some(room) { room < room_count and surplus(flows, room) != 0 }

  for room in 0..room_count {
    if inflow(flows, room) != outflow(flows, room) { return room }
  }

  none
}

test "air may leave by way of another room, but it has to leave" {
  supply = Flow { from: :outside, to: :room(0), rate: 300 }
  transfer = Flow { from: :room(0), to: :room(1), rate: 300 }
  exhaust = Flow { from: :room(1), to: :outside, rate: 300 }
  expect unbalanced_room([supply, transfer, exhaust], 2) is none
  expect unbalanced_room([supply, transfer], 2) == 1
  expect unbalanced_room([supply, exhaust], 2) == 0
  expect unbalanced_room([supply, transfer, Flow { ..exhaust, rate: 301 }], 2) == 1
  expect unbalanced_room([], 2) is none
}
