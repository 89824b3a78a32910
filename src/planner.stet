// The whole way from a request to a checked plan.
import ./draft { Visit }
import ./itinerary
import ./plan { Plan }
import ./request { Request }
import ./sailings
import ./search
import ./shore { Shore }

// `promised` has the visits of an old plan whose days it should keep, if it can.
pub fn make_plan(asked: Request, promised: [Visit] = []) -> Plan {
  claim if succeeds { identical(result.asked, asked) }

  // The search's draft always passes the check, so long as its visits fit in one list.
  claim every Plan.checked(_, proposed) returned checked {
    if proposed.visits() returns _ { checked is not none }
  }

  island = Shore.new(asked, sailings.expand(asked.ferry))
  proposal = itinerary.lay_out(asked, island, search.find(asked, island, promised))
  Plan.checked(asked, proposal) else panic("the search's plan breaks a rule, so it isn't shown")
}
