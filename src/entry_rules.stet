// The terms in which claims say who enters the draw. Like those in rules.stet, they read only the
// input and the results.
import ./application { Application }
import ./entries { SetAside }
import ./rules { share_a_person }

// Taken in the order that they were received, an application enters unless it shares a person with
// one that has entered.
pub spec fn entrants(applications: [Application]) -> List<Application> {
  opaque
  party = applications.last() else return []
  earlier = entrants(applications[..applications.size - 1])
  if is_repeat(party, earlier) { earlier } else { earlier + [party] }
}

pub spec fn is_repeat(party: Application, entered: [Application]) -> Bool {
  any entrant in entered { share_a_person(party.people, entrant.people) }
}

// There's a true notice for each application that doesn't enter, in order, and for no other.
pub spec fn are_notices_for(applications: [Application], notices: [SetAside]) -> Bool {
  opaque
  party = applications.last() else return notices.is_empty()
  earlier = applications[..applications.size - 1]
  if not is_repeat(party, entrants(earlier)) { return are_notices_for(earlier, notices) }
  notices.last() is some(notice)
    and is_notice_for(party, entrants(earlier), notice)
    and are_notices_for(earlier, notices[..notices.size - 1])
}

// The notice names the application, someone on it, and the application that they entered on.
pub spec fn is_notice_for(party: Application, entered: [Application], notice: SetAside) -> Bool {
  notice.application == party.id
    and (any person in party.people { person == notice.person })
    and any entrant in entered {
      entrant.id == notice.entered_on and share_a_person([notice.person], entrant.people)
    }
}
