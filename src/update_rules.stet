// The terms in which claims say what holds after the draw. Like those in rules.stet, they read only
// the input and the results.
import time { Date }
import ./application { Application }
import ./entries { SetAside }
import ./entry_rules { entrants, is_notice_for, is_repeat }
import ./rules { is_on_trail, share_a_night }
import ./trail { Trail }
import ./update { Update }

// The night is on or before the date of the latest update.
pub spec fn is_past(updates: [Update], night: Date) -> Bool {
  updates.last() is some(update) and night <= update.on
}

pub spec fn is_closed_by(updates: [Update], camp: Str, night: Date) -> Bool {
  any update in updates { closes(update, camp, night) }
}

pub spec fn closes(update: Update, camp: Str, night: Date) -> Bool {
  update.closure is some(closure)
    and closure.camp == camp
    and closure.nights.first <= night <= closure.nights.last
}

// The parties that should hold a permit or be waiting: those in the draw, and each late one that
// shared nobody with the members when it applied, until they cancel.
pub spec fn members(applications: [Application], updates: [Update]) -> List<Application> {
  opaque
  update = updates.last() else return entrants(applications)
  members_after(members(applications, updates[..updates.size - 1]), update)
}

pub spec fn members_after(before: [Application], update: Update) -> List<Application> {
  if update.cancel is some(id) { return before.filter(party => party.id != id) }
  if update.application is some(party) and not is_repeat(party, before) {
    before + [party]
  } else {
    before
  }
}

// There's a true notice if the update is an application that shares someone with a member, and
// otherwise there's none.
pub spec fn is_notice_of(update: Update, before: [Application], notice: SetAside?) -> Bool {
  if update.application is some(party) and is_repeat(party, before) {
    notice is some(given) and is_notice_for(party, before, given)
  } else {
    notice is none
  }
}

// No update has a mistake.
pub spec fn are_sound(trail: Trail, applications: [Application], updates: [Update]) -> Bool {
  every at, update in updates { is_sound(trail, applications, updates[..at], update) }
}

pub spec fn is_sound(
  trail: Trail,
  applications: [Application],
  earlier: [Update],
  update: Update,
) -> Bool {
  opaque
  (if earlier.last() is some(previous) { previous.on <= update.on })
    and update.on <= trail.season.last
    and (if update.cancel is some(id) { has_id(members(applications, earlier), id) })
    and (if update.application is some(party) {
      not is_used(applications, earlier, party.id)
        and every trip in party.trips { is_on_trail(trail, trip) }
    })
    and if update.closure is some(closure) {
      trail.camps.has(closure.camp) and share_a_night(closure.nights, trail.season)
    }
}

pub spec fn is_used(applications: [Application], updates: [Update], id: Str) -> Bool {
  has_id(applications, id)
    or any update in updates { update.application is some(party) and party.id == id }
}

pub spec fn has_id(parties: [Application], id: Str) -> Bool {
  any party in parties { party.id == id }
}
