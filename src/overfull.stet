// Spots a class that's too large for its room, whatever the rest of the day is like. That spares a
// search from trying it beside every other change.
import ./air
import ./building
import ./day { Gym }
import ./timetable { Class }

// Takes the best case: the room starts with outdoor air, gets nothing but outdoor air, and has
// every fan in the stage that draws the most from it.
pub fn is_hopeless(gym: Gym, class: Class) -> Bool {
  // As in `Air`, an amount is a level times this.
  capacity = gym.building.rooms[class.room].volume * air.steps_per_hour
  drawn = building.greatest_outflow(gym.building.constant_flows, gym.building.fans, class.room)
  exhaled = class.people * class.effort.liters_per_hour * air.amount_per_liter
  var level = 0
  for _ in 0..class.minutes * air.steps_per_minute {
    level = ((capacity - drawn) * level + exhaled) / capacity
    if level > (gym.limit_ppm - gym.outdoor_ppm) * air.ppb_per_ppm { return true }
  }

  false
}
