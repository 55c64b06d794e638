// The terms in which claims say what holds after the draw. Like those in rules.stet, they read only
// the input and the results.
import time { Date }
import ./allocation { Outcome }
import ./application { Application }
import ./crews { CrewStay }
import ./entries { SetAside }
import ./entry_rules { entrants, is_notice_for, is_repeat }
import ./itinerary { Stay }
import ./office { AfterDraw, UpdateReport }
import ./rules { answers, crew_count, hiker_count, is_on_trail, share_a_night, share_a_person }
import ./trail { Trail }
import ./turn_rules { Situation }
import ./update { Change, Update }

// The night is on or before the date of the latest update.
pub spec fn is_past(updates: [Update], night: Date) -> Bool {
  updates.last() is some(update) and night <= update.on
}

pub spec fn is_closed_by(updates: [Update], camp: Str, night: Date) -> Bool {
  any update in updates { closes(update, camp, night) }
}

pub spec fn closes(update: Update, camp: Str, night: Date) -> Bool {
  update.closure is some(closure)
    and closure.camp == camp
    and closure.nights.first <= night <= closure.nights.last
}

// The parties that should hold a permit or be waiting: those in the draw, and each late one that
// shared nobody with the members when it applied, until they cancel. Each is as it last changed.
pub spec fn members(applications: [Application], updates: [Update]) -> List<Application> {
  opaque

  claim every party in result { is_used(applications, updates, party.id) }

  update = updates.last() else return entrants(applications)
  members_after(members(applications, updates[..updates.size - 1]), update)
}

pub spec fn members_after(before: [Application], update: Update) -> List<Application> {
  if update.cancel is some(id) { return before.filter(party => party.id != id) }
  if update.change is some(change) { return before.map(party => changed_party(change, party)) }
  if update.application is some(party) and not is_repeat(party, before) {
    before + [party]
  } else {
    before
  }
}

pub spec fn share_nobody(parties: [Application]) -> Bool {
  every a in parties {
    every b in parties { a == b or not share_a_person(a.people, b.people) }
  }
}

pub spec fn changed_party(change: Change, party: Application) -> Application {
  if party.id != change.id { return party }
  Application { ..party, people: change.people, party_size: change.party_size }
}

pub spec fn changed_outcome(change: Change, outcome: Outcome) -> Outcome {
  if outcome.application != change.id { return outcome }
  Outcome { ..outcome, people: change.people, party_size: change.party_size }
}

// There's a true notice if the update is an application that shares someone with a member, and
// otherwise there's none.
pub spec fn is_notice_of(update: Update, before: [Application], notice: SetAside?) -> Bool {
  if update.application is some(party) and is_repeat(party, before) {
    notice is some(given) and is_notice_for(party, before, given)
  } else {
    notice is none
  }
}

// No update has a mistake, leaving aside whether a party can grow.
pub spec fn are_sound(trail: Trail, applications: [Application], updates: [Update]) -> Bool {
  every at, update in updates { is_sound(trail, applications, updates[..at], update) }
}

pub spec fn is_sound(
  trail: Trail,
  applications: [Application],
  earlier: [Update],
  update: Update,
) -> Bool {
  opaque
  (if earlier.last() is some(previous) { previous.on <= update.on })
    and time.epoch_day(trail.season.first) - time.epoch_day(update.on) <= 270
    and update.on <= trail.season.last
    and (if update.cancel is some(id) { has_id(members(applications, earlier), id) })
    and (if update.application is some(party) {
      not is_used(applications, earlier, party.id)
        and every trip in party.trips { is_on_trail(trail, trip) }
    })
    and (if update.change is some(change) { may_change(members(applications, earlier), change) })
    and if update.closure is some(closure) {
      update.on <= closure.nights.last
        and trail.camps.has(closure.camp)
        and share_a_night(closure.nights, trail.season)
    }
}

// The change is to a member, and lists nobody from another.
pub spec fn may_change(before: [Application], change: Change) -> Bool {
  has_id(before, change.id) and every other in before {
    other.id == change.id or not share_a_person(change.people, other.people)
  }
}

// The update adds people to a permit that has a night that's too late, or too full for them.
pub spec fn outgrows(
  trail: Trail,
  crew_plans: [CrewStay],
  permits: [Outcome],
  update: Update,
) -> Bool {
  opaque
  update.change is some(change) and any outcome in permits {
    outcome.application == change.id
      and change.party_size > outcome.party_size
      and outcome.permit is some(permit)
      and any stay in permit.stays {
        stay.night <= update.on
          or not has_places(
            trail,
            crew_plans,
            permits,
            stay,
            change.party_size - outcome.party_size,
          )
      }
  }
}

pub spec fn has_places(
  trail: Trail,
  crew_plans: [CrewStay],
  permits: [Outcome],
  stay: Stay,
  places: Int,
) -> Bool {
  trail.camps.get(stay.camp) is some(camp)
    and crew_count(crew_plans, stay.camp, stay.night)
        + hiker_count(permits, stay.camp, stay.night)
        + places
      <= camp.capacity_on(stay.night)
}

pub spec fn is_used(applications: [Application], updates: [Update], id: Str) -> Bool {
  has_id(applications, id)
    or any update in updates { update.application is some(party) and party.id == id }
}

pub spec fn has_id(parties: [Application], id: Str) -> Bool {
  any party in parties { party.id == id }
}

// Every application in the input, early or late, as it last changed.
pub spec fn all_received(applications: [Application], updates: [Update]) -> List<Application> {
  opaque
  update = updates.last() else return applications
  received_after(all_received(applications, updates[..updates.size - 1]), update)
}

pub spec fn received_after(before: [Application], update: Update) -> List<Application> {
  if update.change is some(change) { return before.map(party => changed_party(change, party)) }
  if update.application is some(party) { before + [party] } else { before }
}

// The permit stays at the closing camp on one of its closed nights, on or after the update's date.
pub spec fn affects(update: Update, outcome: Outcome) -> Bool {
  outcome.permit is some(permit) and any stay in permit.stays {
    closes(update, stay.camp, stay.night) and stay.night >= update.on
  }
}

pub spec fn starts_after(outcome: Outcome, date: Date) -> Bool {
  outcome.permit is some(permit) and permit.stays.first() is some(stay) and stay.night > date
}

pub spec fn revokes(update: Update, outcome: Outcome) -> Bool {
  opaque
  affects(update, outcome) and starts_after(outcome, update.on)
}

pub spec fn finds_on_trail(update: Update, outcome: Outcome) -> Bool {
  opaque
  affects(update, outcome) and not starts_after(outcome, update.on)
}

pub spec fn takes_away(update: Update, outcome: Outcome) -> Bool {
  update.cancel == outcome.application or revokes(update, outcome)
}

// The permits that are held once the update is made, and before any turn.
pub spec fn permits_after(before: [Outcome], update: Update) -> List<Outcome> {
  if update.change is some(change) {
    return before.map(outcome => changed_outcome(change, outcome))
  }

  before.filter(outcome => not takes_away(update, outcome))
}

// One of the permits is that party's, for the very same trip. Its people and size are the same too,
// unless one of the updates changes that party.
pub spec fn is_kept(permits: [Outcome], updates: [Update], outcome: Outcome) -> Bool {
  any held in permits {
    held.application == outcome.application
      and held.defeats == outcome.defeats
      and held.permit == outcome.permit
      and (held == outcome or any update in updates { update.change?.id == outcome.application })
  }
}

// The permit has no night at a camp that an update closed, unless the party had set out by then.
pub spec fn heeds_closures(updates: [Update], outcome: Outcome) -> Bool {
  opaque
  if outcome.permit is some(permit) {
    every update in updates {
      every stay in permit.stays {
        if closes(update, stay.camp, stay.night) { not starts_after(outcome, update.on) }
      }
    }
  }
}

// The outcome is a permit that keeps to what one of these parties asked for and permitted.
pub spec fn is_held_by_one_of(parties: [Application], trail: Trail, outcome: Outcome) -> Bool {
  outcome.permit is not none and any party in parties { answers(trail, party, outcome) }
}

pub spec fn winners(outcomes: [Outcome]) -> List<Outcome> {
  outcomes.filter(outcome => outcome.permit is not none)
}

pub spec fn ids_of(outcomes: [Outcome]) -> List<Text> {
  outcomes.map(outcome => outcome.application)
}

// Who holds a permit and who is waiting, between two updates.
pub spec data Standing { permits: List<Outcome>, waiting: List<Text> }

pub spec fn Standing.places_of(self, id: Text) -> Int {
  @permits.count(outcome => outcome.application == id) + @waiting.count(other => other == id)
}

pub spec fn standing_after_draw(drawn: [Outcome]) -> Standing {
  Standing {
    permits: winners(drawn),
    waiting: ids_of(drawn.filter(outcome => outcome.permit is none)),
  }
}

// The standing after the draw, and then after each update.
pub spec data History { standings: List<Standing> }

// The input, with its updates up to some point.
pub spec data InputSoFar {
  trail: Trail,
  crew_plans: List<CrewStay>,
  applications: List<Application>,
  updates: List<Update>,
}

// The same input, with just its first `count` updates.
pub spec fn InputSoFar.up_to(self, count: Int) -> InputSoFar {
  require 0 <= count <= @updates.size

  InputSoFar { ..self, updates: @updates[..count] }
}

pub spec fn InputSoFar.received(self) -> List<Application> { all_received(@applications, @updates) }

pub spec fn InputSoFar.members(self) -> List<Application> { members(@applications, @updates) }

// A late application is set aside just when it lists someone whose party holds a permit or waits.
pub spec fn InputSoFar.has_true_notices(self, reports: [UpdateReport]) -> Bool {
  reports.size <= @updates.size and every at, report in reports {
    report.set_aside.size <= 1
      and is_notice_of(@updates[at], @up_to(at).members(), report.set_aside.first())
  }
}

// Every permit is whole and permitted, and has its party's latest people and size. None sends a
// party that could be stopped to a closed camp.
pub spec fn InputSoFar.allows(self, permits: [Outcome]) -> Bool {
  every outcome in permits {
    is_held_by_one_of(@received(), @trail, outcome) and heeds_closures(@updates, outcome)
  }
}

// A winner of the draw keeps that very permit, unless it cancels or a closure revokes it. No change
// moves its dates or camps, and another party's change doesn't touch it.
pub spec fn InputSoFar.keeps_winners(self, drawn: [Outcome], permits: [Outcome]) -> Bool {
  every outcome in winners(drawn) {
    is_kept(permits, @updates, outcome) or any update in @updates { takes_away(update, outcome) }
  }
}

// Each member has one permit or one place on the list, and no other party has either.
pub spec fn InputSoFar.places_each_member(self, standing: Standing) -> Bool {
  every id: Text { standing.places_of(id) == Int(has_id(@members(), id)) }
}

pub spec fn InputSoFar.situation(self, permits: [Outcome], party: Application) -> Situation {
  Situation { trail: @trail, crew_plans: @crew_plans, earlier: permits, party, updates: @updates }
}

pub spec fn InputSoFar.is_stuck(self, permits: [Outcome], id: Str) -> Bool {
  any party in @received() { party.id == id and @situation(permits, party).is_stuck() }
}

// The outcome is what the draw's rules give that party, and any permit's nights can be booked.
pub spec fn InputSoFar.serves(self, permits: [Outcome], id: Str, outcome: Outcome) -> Bool {
  opaque
  any party in @received() {
    party.id == id
      and @situation(permits, party).is_served_by(outcome)
      and if outcome.permit is some(permit) {
        every stay in permit.stays { @situation(permits, party).can_stay(stay.camp, stay.night) }
      }
  }
}

// The updates lead from the draw to the permits and the waiting list that are given.
pub spec fn InputSoFar.accounts_for(self, drawn: [Outcome], after: AfterDraw) -> Bool {
  any history: History {
    @is_history(history, after.updates)
      and identical(history.standings[0], standing_after_draw(drawn))
      and identical(history.standings[@updates.size], after.standing())
  }
}

// The updates lead from the draw to one that makes a party outgrow its permit.
pub spec fn InputSoFar.stops_at_growth(self, drawn: [Outcome]) -> Bool {
  opaque
  any at, update in @updates {
    any history: History, reports: List<UpdateReport> {
      @up_to(at).is_history(history, reports)
        and identical(history.standings[0], standing_after_draw(drawn))
        and outgrows(@trail, @crew_plans, history.standings[at].permits, update)
    }
  }
}

// Each update has a true report, and leads from one standing to the next.
pub spec fn InputSoFar.is_history(self, history: History, reports: [UpdateReport]) -> Bool {
  opaque
  standings = history.standings
  reports.size == @updates.size
    and standings.size == @updates.size + 1
    and every at, report in reports {
      @up_to(at + 1).is_step(standings[at], report, standings[at + 1])
    }
}

// The latest update takes away just the permits that it cancels or revokes, and a party only grows
// by places that can be booked. The revoked go to the head of the list, a late party goes to its
// end, and then the list has a round of turns.
pub spec fn InputSoFar.is_step(
  self,
  before: Standing,
  report: UpdateReport,
  after: Standing,
) -> Bool {
  opaque
  update = @updates.last() else return false
  late = joining(update, report.set_aside)
  round = Round {
    input: self,
    held: permits_after(before.permits, update),
    newcomers: report.revoked + late,
  }

  queue = report.revoked + before.waiting.filter(id => update.cancel != id) + late
  report.on == update.on
    and not outgrows(@trail, @crew_plans, before.permits, update)
    and identical(
      report.revoked,
      ids_of(before.permits.filter(outcome => revokes(update, outcome))),
    )
    and identical(
      report.on_trail,
      ids_of(before.permits.filter(outcome => finds_on_trail(update, outcome))),
    )
    and round.goes(queue, report.turns, after.waiting)
    and identical(after.permits, round.held + winners(report.turns))
}

pub spec fn joining(update: Update, set_aside: [SetAside]) -> List<Text> {
  if update.application is some(party) and set_aside.is_empty() { [party.id] } else { [] }
}

pub spec data Round { input: InputSoFar, held: List<Outcome>, newcomers: List<Text> }

// Each party in the queue has its turn, counting the permits that are held and those won ahead of
// it. A winner leaves the list, and a party that's stuck keeps its place. `turns` has the outcomes
// of the winners and the newcomers.
pub spec fn Round.goes(self, queue: [Text], turns: [Outcome], waiting: [Text]) -> Bool {
  opaque
  id = queue.last() else return turns.is_empty() and waiting.is_empty()
  ahead = queue[..queue.size - 1]
  is_passed_over = not @newcomers.has(id)
    and @input.is_stuck(@held + winners(turns), id)
    and waiting.last() == id
    and @goes(ahead, turns, waiting[..waiting.size - 1])
  outcome = turns.last() else return is_passed_over
  earlier = turns[..turns.size - 1]
  is_passed_over
    or @input.serves(@held + winners(earlier), id, outcome)
      and if outcome.permit is none {
        @newcomers.has(id)
          and waiting.last() == id
          and @goes(ahead, earlier, waiting[..waiting.size - 1])
      } else {
        @goes(ahead, earlier, waiting)
      }
}
