// Searches for a plan that passes, and that changes little.
import ./caps
import ./plan { Plan, Request }

pub fn suggest(request: Request) -> Plan {
  var best = caps.cut_until_passing(request, request.booked)
  while caps.restore_places(edit best) {}
  best
}
