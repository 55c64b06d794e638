// The terms in which claims say who enters the draw, and in what order. Like those in rules.stet,
// they read only the input and the results.
import sha256
import ./application { Application }
import ./entries { SetAside }
import ./rules { share_a_person }

// Taken in the order that they were received, an application enters unless it shares a person with
// one that has entered.
pub spec fn entrants(applications: [Application]) -> List<Application> {
  opaque

  claim every party in result { applications.has(party) }

  party = applications.last() else return []
  earlier = entrants(applications[..applications.size - 1])
  if is_repeat(party, earlier) { earlier } else { earlier + [party] }
}

pub spec fn is_repeat(party: Application, entered: [Application]) -> Bool {
  any entrant in entered { share_a_person(party.people, entrant.people) }
}

// There's a true notice for each application that doesn't enter, in order, and for no other.
pub spec fn are_notices_for(applications: [Application], notices: [SetAside]) -> Bool {
  opaque
  party = applications.last() else return notices.is_empty()
  earlier = applications[..applications.size - 1]
  if not is_repeat(party, entrants(earlier)) { return are_notices_for(earlier, notices) }
  notices.last() is some(notice)
    and is_notice_for(party, entrants(earlier), notice)
    and are_notices_for(earlier, notices[..notices.size - 1])
}

// The notice names the application, someone on it, and the application that they entered on.
pub spec fn is_notice_for(party: Application, entered: [Application], notice: SetAside) -> Bool {
  notice.application == party.id
    and (any person in party.people { person == notice.person })
    and any entrant in entered {
      entrant.id == notice.entered_on and share_a_person([notice.person], entrant.people)
    }
}

// The party holds a ticket that's as low as any of its rival's.
pub spec fn may_go_before(seed: Str, party: Application, rival: Application) -> Bool {
  opaque
  any mine in 0..=Int(party.earlier_losses) {
    every theirs in 0..=Int(rival.earlier_losses) {
      not published_ticket(seed, rival.id, theirs).less(published_ticket(seed, party.id, mine))
    }
  }
}

// The SHA-256 digest of "SEED:ID:N".
pub spec fn published_ticket(seed: Str, id: Str, number: Int) -> List<u8> {
  opaque
  sha256.sha256_of(seed.bytes + [':'] + id.bytes + [':'] + signed_decimal(number))
}

// More losses never put a party behind a rival that it was ahead of.
pub proof fn a_loss_never_hurts(
  seed: Str,
  party: Application,
  unluckier: Application,
  rival: Application,
) {
  require unluckier.id == party.id, unluckier.earlier_losses >= party.earlier_losses

  claim if may_go_before(seed, rival, unluckier) { may_go_before(seed, rival, party) }
}
