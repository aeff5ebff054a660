# Notes

## Rules that must always hold
1. A cap is a whole number, and if I follow the whole plan, the whole day stays within my limit.
2. A class that I marked as fixed never moves, in time or to another room. Any other class is only
   ever in its booked room or one that I listed for it.
3. Airflows that don't balance are refused, whichever stages the fans are in, and I'm told the room.
4. A plan is one that I can run: no room or instructor is double-booked, no changeover is cut short,
   and no class is dropped, shortened, enlarged, or pushed outside opening hours.
5. Carbon dioxide is never made up or lost: what's exhaled is in a room, or has gone outside.
6. Under sensor control, a fan reacts to what the lagging sensor reads, and not to the air itself.
7. Nobody is turned away if one of these changes would pass: raising or lifting one cap, a room
   change or a swap that lets one more person into a capped class, or a move of one class that seats
   everyone. The last two only count where I allow room changes or breaks.
8. No plan leaves a trade that would pass. README.md gives the two kinds.
9. Neither a trade nor allowing room changes seats fewer people, takes a class below half of its
   booking, rounded up, or takes a place from a class that's below half without it.
10. A plan only changes rooms if that seats more, or if there'd be no plan otherwise. No class is out
    of its booked room if it could go back, alone or by a swap that brings both back.
11. My own timers and fan starts stay as I wrote them. Every start that's suggested for a fan with
    `clock_step_minutes` begins and ends on one of its marks.
12. Other starts on a clock's marks are better than lower caps. If widening would cost places, and
    starts on the marks are found that cost fewer, I get those.
13. A warning names all the turnouts that fail for its class, and no others.

## Other rules
- The limit applies to the air itself, and not to what a sensor reads. Exactly at the limit passes.
- The air moves in steps of 5 seconds, so a room whose air can be replaced faster is refused.
- Fans choose their stages once a minute. Where timer runs, starts or the sensors ask for different
  stages, the highest wins.
- A fan compares whole ppm, rounded down, so the CSV can show a reading at `on_ppm` before it starts.
- A higher stage needs a higher `on_ppm`, and an `off_ppm` that's no lower.
- A minute is over the limit if any moment of it is. Levels are shown rounded up.
- Volumes, flows, watts and ppm go up to a million, a class up to 1,000 people, and a lag to an hour.
- Unknown fields, overlapping classes in a room, and two rooms or fans with one name are refused.
- Room changes aside, a class only goes past another if fan starts and breaks that keep the order
  lose places. Of the single moves that then seat everyone, the shortest is made. A tie goes to the
  class that's listed first, and then to the later time.
- Two classes that had less than the changeover keep what they had in whichever room or order they
  end up.
- A class that's capped at 0 still holds its room and its instructor.
- An instructor's name can't be blank. Spaces and apostrophes (' ‘ ’ ʼ) are left out when names are
  matched, so "O'Neil", "O Neil" and "ONeil" are one person. A mark on a letter that isn't Latin or
  Greek counts, however it was typed.
- A name in `other_rooms` has to be spelled just as the room is, even on a fixed class.
- Two classes may swap rooms whether or not they're on at the same time.
- A class goes back to its booked room if a move or a fan start lets it, where those are allowed.
  Once starts have been widened, it only goes back if it needs neither.
- Advice names a class by its booked time and room, and adds whichever of them has changed.
- A suggested fan start only adds to the timer and the manager's own starts. It adds no pause of
  under 30 minutes between any of these in opening hours, but a sensor may start the fan sooner,
  and widening a start to its clock's marks may shorten a pause.
- Widening doesn't take back a move or a start that it has made needless. A widened start is never
  joined to one of the manager's own, or to one in another stage.
- Under sensor control, a start isn't trimmed during a capped class that the fan's sensors watch.
  If a trade or a widened start caps a class later, or a capped one changes rooms, what was already
  trimmed may stay so.
- `--out` records the control that was used. It adds the booked room to the end of `other_rooms` if
  the class has left it and it isn't there, and writes no `other_rooms`, `instructor`,
  `changeover_minutes` or `clock_step_minutes` that the file didn't have.
- If no plan is found, `--out` saves nothing, so a file from an earlier run stays as it was.
- For the fan time and energy in `compare`, the rooms have outdoor air at 00:00.
- A CSV row is the start of its minute, so the CSV can miss a peak within one, or at closing.
