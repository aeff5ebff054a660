const hours = Hours { opens: 600, closes: 720 }

fn hour_at(start: Minute, room: Size = 0) -> Class {
  Class { name: "Spin", room, start, minutes: 60, people: 10, effort: :hard }
}

test "classes may be back to back, and may fill the opening hours, in any order" {
  expect find_conflict([hour_at(660), hour_at(600), hour_at(630, room: 1)], hours) is none
  expect find_conflict([], hours) is none
}

test "a minute's overlap is a conflict" {
  expect find_conflict([hour_at(659), hour_at(600)], hours) == :double_booked(0, 1)
  expect find_conflict([hour_at(each(599, 661))], hours) == :outside_hours(0)
}

test "people breathe from a class's first minute to its last" {
  classes = [hour_at(600, room: 1)]
  expect exhaled(classes, 2, each(600, 659)) == [0, 1080]
  expect exhaled(classes, 2, each(599, 660)) == [0, 0]
}

test "an instructor may go straight to another room, but can't be in two" {
  first = Class { ..hour_at(600), instructor: "ana" }
  second = Class { ..hour_at(659, room: 1), instructor: "ana" }
  expect find_conflict([first, second], hours) == :double_booked(0, 1)
  expect find_conflict([first, Class { ..second, start: 660 }], hours) is none
  expect find_conflict([first, Class { ..second, instructor: "ben" }], hours) is none
  expect find_conflict([first, Class { ..second, instructor: none }], hours) is none
}
