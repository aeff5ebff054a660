// How every search begins. A draft is a schedule that may still be over the limit.
import ../breaks
import ../caps
import ../day { Schedule }
import ../fan_starts
import ../plan { Plan, Remedy, Request, has_same_rooms }
import ../timetable { Class }
import ../trades

// Each draft goes further than the last, and is only chosen if that saves places.
pub fn drafts_for(request: Request, classes: [Class], remedies: [Remedy]) -> List<Schedule> {
  claim result.size > 0 and every draft in result { has_same_rooms(classes, draft.classes) }

  var drafts: List<Schedule> = [Schedule { ..request.booked, classes: copy classes }]
  if remedies.has(:fans) { drafts.push(fan_starts.run_all_day(request.gym, drafts[0])) }
  if remedies.has(:breaks) { drafts.push(breaks.spread(request, drafts[drafts.size - 1])) }
  drafts.dedup()
  drafts
}

// Makes a plan of a draft, with the caps that it needs. Returns none if it needs caps, and they
// aren't allowed.
pub fn capped_to_pass(request: Request, draft: Schedule, remedies: [Remedy]) -> Plan? {
  from request

  claim if remedies.has(:caps) { result is not none }
  claim if result is some(plan) { plan.request == request }
  claim if result is some(plan) { has_same_rooms(draft.classes, plan.schedule.classes) }

  if not remedies.has(:caps) { return Plan.of(request, draft) }
  var plan = caps.cut_until_passing(request, draft)
  while caps.restore_places(edit plan) {}
  _ = trades.make_all(edit plan)
  plan
}
