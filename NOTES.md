# Notes

## Open questions
- **May a fixed class be capped?** The spec only says that it never moves, so yes.
- **Where and when does the air limit apply?** In every room, at every moment from opening to
  closing, and to the air itself, not to what a lagging sensor reads. Exactly at the limit passes.
- **Does a cap have to pass at every smaller turnout too?** The spec only asks for a rerun at the
  cap. With sensors, fewer people can trip a fan later and so leave worse air.

## Rules that must always hold
1. A cap is a whole number, and if I follow the whole plan, the whole day stays within my limit.
2. A class that I marked as fixed never moves.
3. Airflows that don't balance are refused, whichever stages the fans are in, and I'm told the room.
4. A plan is one that I can run: no room is double-booked, and no class is dropped, shortened,
   enlarged, or pushed outside opening hours.
5. Carbon dioxide is never made up or lost: what's exhaled is in a room, or has gone outside.
6. A fan on sensor control follows what the lagging sensor reads, and not the air itself.
7. Nobody is turned away from a class that has air for one more.
