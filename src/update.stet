// What the office records after the draw.
import json { Json }
import time { Date }
import ./allocation { Outcome }
import ./application { Application, People }
import ./ledger { Headcount }
import ./trail { Nights }
import ./update_rules { finds_on_trail, revokes }

pub data Update is Json {
  on: Date,
  cancel: Text? = none,  // an application's id
  application: Application? = none,
  closure: Closure? = none,
  change: Change? = none,
}
  where Int(cancel is not none)
        + Int(application is not none)
        + Int(closure is not none)
        + Int(change is not none)
      == 1, "an update needs exactly one of cancel, application, closure and change"

pub data Closure is Json { camp: Text, nights: Nights }

// A party's whole new list of people, and its new size.
pub data Change is Json { id: Text, people: People, party_size: Headcount }
  where people.size <= party_size, "more people are listed than the party's size"

// The one field that an update has besides its date, in a form that can be matched.
pub type Kind =
  | cancel(id: Str)
  | application(party: read Application)
  | closure(read Closure)
  | change(read Change)

internal fn Update.kind(self) -> Kind {
  from self

  if @cancel is some(id) { return :cancel(id) }
  if @application is some(party) { return :application(party) }
  if @closure is some(closure) { return :closure(closure) }
  :change(@change else panic("an update has one of the four"))
}

// What an update does to a permit that's held.
pub type Effect =
  | untouched
  | cancelled
  | revoked
  | on_trail  // It stays at a camp that's closing, but stands because the party has set out.

internal fn Update.effect_on(self, outcome: Outcome) -> Effect {
  claim (result is :cancelled) == (@cancel == outcome.application)
  claim (result is :revoked) == revokes(self, outcome)
  claim (result is :on_trail) == finds_on_trail(self, outcome)

  if @cancel is some(id) and id == outcome.application { return :cancelled }
  (some(closure), some(permit)) = (@closure, outcome.permit) else return :untouched
  is_affected = permit.stays.any(
    stay => stay.camp == closure.camp and closure.nights.has(stay.night) and stay.night >= @on
  )
  if not is_affected { return :untouched }
  if permit.stays[0].night > @on { :revoked } else { :on_trail }
}
