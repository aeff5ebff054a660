// Classes, and what makes a timetable one that can be run.
import unicode
import ./clock { Minute }

// The carbon dioxide that an average adult exhales, at about 14.4 liters an hour for each MET.
pub table Effort | liters_per_hour: Int {
  resting        | 18
  light          | 36
  moderate       | 72
  hard           | 108
  all_out        | 144
}

pub type People = Int where 0 <= it <= 1000
pub type Length = Int where 1 <= it <= 24 * 60

// The minutes that it takes to clear a room, or for an instructor to get to the next class.
pub type Changeover = Int where 0 <= it <= 120

// `instructor` is the name's `instructor_key`. `usable_rooms` says of each room whether the class
// was booked in it or has it listed, so a room change leaves it alone.
pub data Class {
  name: Text,
  room: Size,
  start: Minute,
  minutes: Length,
  people: People,
  effort: Effort,
  is_fixed: Bool = false,
  instructor: Text? = none,
  usable_rooms: List<Bool> = [],
}

// Leaves out case, spaces, apostrophes, and accents on Latin and Greek letters. In other scripts, a
// mark often makes another letter.
pub fn instructor_key(name: Str) -> Text {
  var key = "", drops_marks = false
  for c in unicode.nfd(unicode.name_key(name)).chars {
    if c.is_space() or c is '\'' | '‘' | '’' | 'ʼ' { continue }
    if unicode.category(c) is :nonspacing_mark {
      if drops_marks { continue }
    } else {
      drops_marks = unicode.script(c) is :latin | :greek
    }

    // Turkish pairs I with ı, and İ with i.
    key.push_char(if c == 'ı' { 'i' } else { c })
  }

  key
}

pub fn Class.end(self) -> Int { @start + @minutes }

// The minutes from the end of the earlier class to the start of the later. It's negative if they
// overlap.
pub fn Class.gap_to(self, other: Class) -> Int {
  max(@start, other.start) - min(@end(), other.end())
}

pub data Hours { opens: Minute, closes: Minute } where opens < closes

// Each number is a class's position in the timetable. A room or an instructor can be double-booked.
pub type Conflict = outside_hours(Size) | double_booked(Size, Size)

pub spec fn have_room_or_instructor_in_common(a: Class, b: Class) -> Bool {
  a.room == b.room or (a.instructor is not none and a.instructor == b.instructor)
}

pub spec fn is_runnable(classes: [Class], hours: Hours) -> Bool {
  every at, class in classes {
    hours.opens <= class.start
      and class.start + class.minutes <= hours.closes
      and every other in classes[..at] {
        not have_room_or_instructor_in_common(other, class)
          or other.start + other.minutes <= class.start
          or class.start + class.minutes <= other.start
      }
  }
}

pub fn find_conflict(classes: [Class], hours: Hours) -> Conflict? {
  claim (result is none) == is_runnable(classes, hours)

  for at, class in classes {
    if class.start < hours.opens or class.end() > hours.closes { return :outside_hours(at) }
    if classes[..at].find_where(other => clashes_with(class, other)) is some(other) {
      return :double_booked(other, at)
    }
  }

  none
}

pub fn Class.shares_with(self, other: Class) -> Bool {
  claim result == have_room_or_instructor_in_common(self, other)

  @room == other.room or (@instructor is not none and @instructor == other.instructor)
}

fn clashes_with(a: Class, b: Class) -> Bool { a.gap_to(b) < 0 and a.shares_with(b) }

// The liters an hour that a class breathes out during this minute.
pub spec fn breath(class: Class, minute: Int) -> Int {
  is_on = class.start <= minute < class.start + class.minutes
  if is_on { class.people * class.effort.liters_per_hour } else { 0 }
}

pub spec fn exhaled_in(classes: [Class], room: Int, minute: Int) -> Int {
  claim result >= 0

  classes.sum(class => if class.room == room { breath(class, minute) } else { 0 })
}

// All that a class breathes out before this minute, in sixtieths of a liter.
pub spec fn breath_before(class: Class, minute: Int) -> Int {
  class.people * class.effort.liters_per_hour * min(max(minute - class.start, 0), class.minutes)
}

pub proof fn breaths_add_up(classes: [Class], minute: Int) {
  claim classes.sum(class => breath_before(class, minute + 1))
    == classes.sum(class => breath_before(class, minute))
      + classes.sum(class => breath(class, minute))
}

// Returns the liters an hour that are breathed out in each room during this minute.
pub fn exhaled(classes: [Class], room_count: Size, minute: Minute) -> List<Int> {
  claim result.size == room_count
  claim every room, liters in result { liters == exhaled_in(classes, room, minute) }
  claim result.sum() == classes.sum(class => breath(class, minute))

  var liters = List.filled(room_count, 0)
  for class in classes {
    if class.start <= minute < class.end() {
      liters[class.room] += class.people * class.effort.liters_per_hour
    }
  }

  liters
}
