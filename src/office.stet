// Keeps the permits and the waiting list after the draw, through one update at a time.
part office/kinds, office/turns, proofs/office

import json { Json }
import time { Date }
import ./allocation { Allocation, Outcome, choose_trip, release_trip, reserve_trip }
import ./application { Application }
import ./crews { CrewStay }
import ./entries { SetAside }
import ./entry_rules { entrants }
import ./ledger { Ledger }
import ./neighbors { Neighbors }
import ./openings { Freed, Openings, is_still_stuck, nights_held_by, was_freed }
import ./problem { Problem }
import ./register { Register }
import ./restrictions { Restrictions }
import ./roster { Roster, members_are_apart }
import ./rules { answers, everyone_fits, hiker_count, hikers_in }
import ./trail { Trail }
import ./turn { Turn }
import ./turn_rules { Situation, stays_stuck }
import ./update { Change, Update }
import ./update_rules {
  History, InputSoFar, Round, Standing, are_sound, changed_outcome, changed_party, finds_on_trail,
  has_id, has_places, heeds_closures, ids_of, is_closed_by, is_held_by_one_of, is_kept,
  is_notice_of, is_past, is_sound, joining, members, members_after, outgrows, permits_after,
  received_after, revokes, share_nobody, standing_after_draw, takes_away, winners,
}

pub data AfterDraw is Json {
  updates: List<UpdateReport>,
  permits: List<Outcome>,  // those that are now held, in order of issue
  waiting: List<Text>,     // ids, in the order of their turns
}

pub data UpdateReport is Json {
  on: Date,
  revoked: List<Text>,   // ids, in the order that their permits were issued
  on_trail: List<Text>,  // the same
  set_aside: List<SetAside>,
  turns: List<Outcome>,  // of each party that won or has just joined the list, in order
}

type Office {
  trail: read Trail,
  crew_plans: [CrewStay],
  neighbors: Neighbors,
  parties: Map<Text, Frozen<Application>>,  // by id
  booked: Ledger,
  restrictions: Restrictions,
  permits: Register,
  waiting: List<Frozen<Application>>,
  applications: ProofOnly<List<Application>>,  // as in the input
  received: ProofOnly<List<Application>>,      // with the late ones, and as they last changed
}
  claim @neighbors.are_those_of(@trail)
  claim @booked.holds_only(@crew_plans, @permits.held) and @booked.is_within_capacity(@trail)
  claim every outcome in @permits.held { is_held_by_one_of(@received, @trail, outcome) }
  claim every id, party in @parties { party.id == id and @received.has(party) }
  claim every party in @waiting { @received.has(party) }

// What an update did, before any party had a turn.
data Impact {
  revoked: List<Text> = [],
  on_trail: List<Text> = [],
  set_aside: List<SetAside> = [],
  newcomers: List<Text> = [],  // the parties that have just joined the waiting list
  changed_id: Text? = none,    // the party that has just changed
  freed: Set<Freed> = Set(),   // the nights where room may have been given up
}

// Checks and applies each update in turn, and fails at the first that has a mistake. `parties` are
// in the order of the draw.
pub fn apply_updates(
  trail: Trail,
  crew_plans: [CrewStay],
  parties: [Application],
  allocation: Allocation,
  take roster: Roster,
  updates: [Update],
  applications: ProofOnly<List<Application>>,
) -> AfterDraw {
  spec input = InputSoFar { trail, crew_plans, applications, updates }

  proved require is_draw_of(trail, crew_plans, parties, allocation)
  proved require every party in parties { applications.has(party) }
  proved require every id: Text { has_id(parties, id) == has_id(entrants(applications), id) }
  proved require roster.follows(applications, [])

  claim if succeeds { are_sound(trail, applications, updates) }
  claim if fails and are_sound(trail, applications, updates) {
    input.stops_at_growth(allocation.outcomes)
  }

  claim if succeeds { input.accounts_for(allocation.outcomes, result) }
  claim if succeeds { input.has_true_notices(result.updates) }
  claim if succeeds { everyone_fits(trail, crew_plans, result.permits) }
  claim if succeeds { input.allows(result.permits) }
  claim if succeeds { input.keeps_winners(allocation.outcomes, result.permits) }
  claim if succeeds { input.places_each_member(result.standing()) }
  claim if succeeds { share_nobody(input.members()) }
  claim if succeeds {
    every id in result.waiting { input.is_stuck(result.permits, id) }
  }

  // Turns take a while, so the roster screens as far ahead as it can, which is to the next change.
  var notices = List<SetAside?>()
  roster.screen(trail, updates, edit notices, applications)
  var office = Office.new(trail, crew_plans, parties, allocation, applications)
  var reports = List<UpdateReport>()
  spec var standings: List<Standing> = [office.standing()]
  for at, update in updates {
    invariant office.is_settled() and identical(office.input_so_far(), input.up_to(at))
    invariant at <= notices.size and roster.has_screened(trail, applications, updates, notices)
    invariant reports.size == at and standings.size == at + 1
    invariant identical(standings[0], standing_after_draw(allocation.outcomes))
    invariant identical(standings[at], office.standing())
    invariant every i, report in reports {
      input.up_to(i + 1).is_step(standings[i], report, standings[i + 1])
    }

    invariant input.has_true_notices(reports)
    invariant input.up_to(at).places_each_member(office.standing())
    invariant input.up_to(at).keeps_winners(allocation.outcomes, office.permits.held)

    if at == notices.size { roster.screen(trail, updates, edit notices, applications) }
    prove identical(updates[..at + 1], updates[..at] + [update])
    proof members_change(trail, applications, updates[..at], update, notices[at])
    proof one_permit_each(office.standing())
    office.check_growth(update) catch problem {
      prove input.up_to(at).is_history(History { standings }, reports)
      fail Problem.in_update(at + 1, problem)
    }

    spec held = office.permits.held
    reports.push(office.apply(update, notices[at]))
    proof still_kept(winners(allocation.outcomes), updates[..at], update, held, office.permits.held)
    spec standings = standings + [office.standing()]
  }

  prove input.is_history(History { standings }, reports)
  proof members_are_apart(roster, applications, updates)
  waiting = office.waiting.map(party => party.id)
  AfterDraw { updates: reports, permits: office.permits.into_list(), waiting }
}

fn Office.new(
  trail: Trail,
  crew_plans: [CrewStay],
  parties: [Application],
  allocation: Allocation,
  applications: ProofOnly<List<Application>>,
) -> Office {
  from trail, crew_plans

  proved require is_draw_of(trail, crew_plans, parties, allocation)
  proved require every party in parties { applications.has(party) }

  claim result.is_settled()
  claim identical(result.input_so_far(), InputSoFar {
    trail,
    crew_plans,
    applications,
    updates: [],
  })

  claim identical(result.standing(), standing_after_draw(allocation.outcomes))
  claim every id: Text { result.standing().places_of(id) == Int(has_id(parties, id)) }

  drawn = allocation.outcomes
  var by_id = Map<Text, Frozen<Application>>(), waiting = List<Frozen<Application>>()
  for at, party in parties {
    invariant every id, each in by_id { each.id == id and applications.has(each) }
    invariant every each in waiting {
      applications.has(each)
        and Situation { trail, crew_plans, earlier: winners(drawn), party: each }.is_stuck()
    }

    invariant identical(waiting.map(each => each.id), standing_after_draw(drawn[..at]).waiting)
    invariant every id: Text {
      standing_after_draw(drawn[..at]).places_of(id) == Int(has_id(parties[..at], id))
    }

    prove identical(drawn[..at + 1], drawn[..at] + [drawn[at]])
    prove drawn[at].application == party.id and not has_id(parties[..at], party.id)

    // Fresh copies lie in memory in the order of the list, which makes each round of turns quicker.
    kept = Frozen.of(party)
    by_id[party.id] = kept
    if drawn[at].permit is none {
      proof loser_is_stuck(trail, crew_plans, drawn, at, party)
      waiting.push(kept)
    }
  }

  permits = drawn.filter(outcome => outcome.permit is not none)
  prove every camp: Text, night: Date {
    hiker_count(permits, camp, night) == hiker_count(drawn, camp, night)
  }

  Office {
    trail,
    crew_plans,
    neighbors: Neighbors.new(trail),
    parties: by_id,
    booked: allocation.booked,
    restrictions: Restrictions.new(),
    permits: Register.new(permits),
    waiting,
    applications,
    received: applications,
  }
}

// A larger party needs more places on every night of its permit. Closures need no test, since only
// a party that has set out can have a night at a closed camp.
fn Office.check_growth(self, update: Update) {
  proved require @has_one_permit_each()

  claim fails == outgrows(@trail, @crew_plans, @permits.held, update)

  change = update.change else return
  outcome = @permits.permit_of(change.id) else return
  extra = change.party_size - outcome.party_size
  if extra > 0 and outcome.permit is some(permit) {
    for stay in permit.stays {
      if stay.night <= update.on { fail Problem.too_late_to_grow(change.id, stay.night) }
      if @booked.room_at(@trail, stay.camp, stay.night) < extra {
        fail Problem.no_room_to_grow(change.id, stay.camp, stay.night)
      }
    }
  }
}

// Every kind of update goes the same way: it's carried out, and then the list has a round of turns.
fn Office.apply(edit self, update: Update, notice: SetAside?) -> UpdateReport {
  proved require @is_settled()
  proved require if @restrictions.updates.last() is some(previous) { previous.on <= update.on }
  proved require @has_one_permit_each() and not outgrows(@trail, @crew_plans, @permits.held, update)
  proved require update.application is not none or notice is none

  claim @is_settled()
  claim identical(@restrictions.updates, old @restrictions.updates + [update])
  claim @input_so_far().is_step((old self).standing(), result, @standing())
  claim result.set_aside.first() == notice and result.set_aside.size <= 1
  claim every outcome in permits_after(old @permits.held, update) { @permits.held.has(outcome) }
  claim every id: Text {
    @standing().places_of(id)
      == if update.cancel == id {
        0
      } else {
        (old self).standing().places_of(id) + Int(joining(update, result.set_aside).has(id))
      }
  }

  spec past = self
  @restrictions.record(update)
  impact = @carry_out(update, notice)
  proof readies_turns(past, update, impact, self)
  turns = @give_turns(impact, proof_only(past))
  Impact { revoked, on_trail, set_aside, .. } = take impact
  UpdateReport { on: update.on, revoked, on_trail, set_aside, turns }
}

spec fn Office.input_so_far(self) -> InputSoFar {
  InputSoFar {
    trail: @trail,
    crew_plans: @crew_plans,
    applications: @applications,
    updates: @restrictions.updates,
  }
}

spec fn Office.standing(self) -> Standing {
  Standing { permits: @permits.held, waiting: @waiting.map(party => party.id) }
}

spec fn Office.situation(self, party: Application) -> Situation {
  @input_so_far().situation(@permits.held, party)
}

// This holds between updates.
spec fn Office.is_settled(self) -> Bool {
  identical(@received, @input_so_far().received())
    and (every party in @waiting { @situation(party).is_stuck() })
    and every outcome in @permits.held { heeds_closures(@restrictions.updates, outcome) }
}

spec fn Office.has_one_permit_each(self) -> Bool {
  @permits.held.all_distinct(outcome => outcome.application)
}

// The party has just joined the list, or has just changed.
spec fn Impact.touches(self, id: Text) -> Bool { @newcomers.has(id) or @changed_id == id }

spec fn Office.frees_only(self, before: Ledger, freed: Set<Freed>) -> Bool {
  every camp: Text, night: Date {
    @booked.people_at(camp, night) >= before.people_at(camp, night)
      or was_freed(freed, @trail, before, camp, night)
  }
}

pub spec fn AfterDraw.standing(self) -> Standing {
  Standing { permits: @permits, waiting: @waiting }
}

pub spec fn is_draw_of(
  trail: Trail,
  crew_plans: [CrewStay],
  parties: [Application],
  allocation: Allocation,
) -> Bool {
  drawn = allocation.outcomes
  parties.all_distinct(party => party.id)
    and allocation.booked.holds_only(crew_plans, drawn)
    and allocation.booked.is_within_capacity(trail)
    and drawn.size == parties.size
    and every at, outcome in drawn {
      Situation { trail, crew_plans, earlier: drawn[..at], party: parties[at] }.is_served_by(
        outcome
      )
    }
}
