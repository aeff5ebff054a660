// The files that tests read, and what tests ask of a gym file. Most gym files in test/ have what's
// printed for them beside them, in a .txt file of the same name.
import ./day
import ./gym_file { GymFile }
import ./loading
import ./plan { MaxMove, Request }

pub const evening: Str = embed "../examples/evening.json"

const files: [(Str, Str)] = embed "../test/"

// `path` is from test/, as in "trades/even.json".
pub fn test_file(path: Str) -> Str {
  (files.first_where(file => file.0 == path) else panic("it's in test/")).1
}

pub fn request_for(file: GymFile, max_move: MaxMove) -> Request {
  (gym, booked) = loading.load(file)
  Request { gym, booked, max_move }
}

// This runs the whole day as `simulate` does, and not by the shortcut that the searches take.
pub fn passes(file: GymFile) -> Bool {
  (gym, schedule) = loading.load(file)
  day.run(gym, schedule).is_within(gym.limit_ppm)
}
