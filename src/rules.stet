// The terms in which the draw's claims are stated. They read only the input and the results, and
// are kept apart from the code that they judge.
import time { Date }
import ./allocation { Outcome }
import ./crews { CrewStay }
import ./itinerary { Stay }

pub spec fn crew_count(plans: [CrewStay], camp: Str, night: Date) -> Int {
  plans.sum(stay => crew_in(stay, camp, night))
}

pub spec fn crew_in(stay: CrewStay, camp: Str, night: Date) -> Int {
  if stay.camp == camp and stay.nights.first <= night <= stay.nights.last { stay.size } else { 0 }
}

pub spec fn hiker_count(outcomes: [Outcome], camp: Str, night: Date) -> Int {
  outcomes.sum(outcome => hikers_in(outcome, camp, night))
}

pub spec fn hikers_in(outcome: Outcome, camp: Str, night: Date) -> Int {
  if outcome.permit is some(permit) and stays_at(permit.stays, camp, night) {
    outcome.party_size
  } else {
    0
  }
}

pub spec fn stays_at(stays: [Stay], camp: Str, night: Date) -> Bool {
  any stay in stays { stay.camp == camp and stay.night == night }
}
