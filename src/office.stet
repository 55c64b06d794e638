// Keeps the permits and the waiting list after the draw, through one update at a time.
part proofs/office

import json { Json }
import time { Date }
import ./allocation { Allocation, Outcome, choose_trip, release_trip, reserve_trip }
import ./application { Application }
import ./crews { CrewStay }
import ./entries { SetAside }
import ./entry_rules { entrants }
import ./ledger { Ledger }
import ./neighbors { Neighbors }
import ./openings { Freed, Openings, is_still_stuck, nights_held_by, was_freed }
import ./problem { Problem }
import ./register { Register }
import ./restrictions { Restrictions }
import ./roster { Roster, members_are_apart }
import ./rules { answers, everyone_fits, hiker_count, hikers_in }
import ./trail { Trail }
import ./turn { Turn }
import ./turn_rules { Situation, stays_stuck }
import ./update { Change, Update }
import ./update_rules {
  History, InputSoFar, Round, Standing, are_sound, changed_outcome, changed_party, finds_on_trail,
  has_id, has_places, heeds_closures, ids_of, is_closed_by, is_held_by_one_of, is_kept,
  is_notice_of, is_past, is_sound, joining, members, members_after, outgrows, permits_after,
  received_after, revokes, share_nobody, standing_after_draw, takes_away, winners,
}

pub data AfterDraw is Json {
  updates: List<UpdateReport>,
  permits: List<Outcome>,  // those that are now held, in order of issue
  waiting: List<Text>,     // ids, in the order of their turns
}

pub data UpdateReport is Json {
  on: Date,
  revoked: List<Text>,   // ids, in the order that their permits were issued
  on_trail: List<Text>,  // the same
  set_aside: List<SetAside>,
  turns: List<Outcome>,  // of each party that won or has just joined the list, in order
}

type Office {
  trail: read Trail,
  crew_plans: [CrewStay],
  neighbors: Neighbors,
  parties: Map<Text, Frozen<Application>>,  // by id
  booked: Ledger,
  restrictions: Restrictions,
  permits: Register,
  waiting: List<Frozen<Application>>,
  applications: ProofOnly<List<Application>>,  // as in the input
  received: ProofOnly<List<Application>>,      // with the late ones, and as they last changed
}
  claim @neighbors.are_those_of(@trail)
  claim @booked.holds_only(@crew_plans, @permits.held) and @booked.is_within_capacity(@trail)
  claim every outcome in @permits.held { is_held_by_one_of(@received, @trail, outcome) }
  claim every id, party in @parties { party.id == id and @received.has(party) }
  claim every party in @waiting { @received.has(party) }

// What an update did, before any party had a turn.
data Impact {
  revoked: List<Text> = [],
  on_trail: List<Text> = [],
  set_aside: List<SetAside> = [],
  newcomers: List<Text> = [],  // the parties that have just joined the waiting list
  changed_id: Text? = none,
  freed: Set<Freed> = Set(),  // the nights where room may have been given up
}

// Checks and applies each update in turn, and fails at the first that has a mistake. `parties` are
// in the order of the draw.
pub fn apply_updates(
  trail: Trail,
  crew_plans: [CrewStay],
  parties: [Application],
  allocation: Allocation,
  take roster: Roster,
  updates: [Update],
  applications: ProofOnly<List<Application>>,
) -> AfterDraw {
  spec input = InputSoFar { trail, crew_plans, applications, updates }

  proved require is_draw_of(trail, crew_plans, parties, allocation)
  proved require every party in parties { applications.has(party) }
  proved require every id: Text { has_id(parties, id) == has_id(entrants(applications), id) }
  proved require roster.follows(applications, [])

  claim if succeeds { are_sound(trail, applications, updates) }
  claim if fails and are_sound(trail, applications, updates) {
    input.stops_at_growth(allocation.outcomes)
  }

  claim if succeeds { input.accounts_for(allocation.outcomes, result) }
  claim if succeeds { input.has_true_notices(result.updates) }
  claim if succeeds { everyone_fits(trail, crew_plans, result.permits) }
  claim if succeeds { input.allows(result.permits) }
  claim if succeeds { input.keeps_winners(allocation.outcomes, result.permits) }
  claim if succeeds { input.places_each_member(result.standing()) }
  claim if succeeds { share_nobody(input.members()) }
  claim if succeeds {
    every id in result.waiting { input.is_stuck(result.permits, id) }
  }

  // Turns take a while, so the roster screens as far ahead as it can, which is to the next change.
  var notices = List<SetAside?>()
  roster.screen(trail, updates, edit notices, applications)
  var office = Office.new(trail, crew_plans, parties, allocation, applications)
  var reports = List<UpdateReport>()
  spec var standings: List<Standing> = [office.standing()]
  for at, update in updates {
    invariant office.is_settled() and identical(office.input_so_far(), input.up_to(at))
    invariant at <= notices.size and roster.has_screened(trail, applications, updates, notices)
    invariant reports.size == at and standings.size == at + 1
    invariant identical(standings[0], standing_after_draw(allocation.outcomes))
    invariant identical(standings[at], office.standing())
    invariant every i, report in reports {
      input.up_to(i + 1).is_step(standings[i], report, standings[i + 1])
    }

    invariant input.has_true_notices(reports)
    invariant input.up_to(at).places_each_member(office.standing())
    invariant input.up_to(at).keeps_winners(allocation.outcomes, office.permits.held)

    if at == notices.size { roster.screen(trail, updates, edit notices, applications) }
    prove identical(updates[..at + 1], updates[..at] + [update])
    proof members_change(trail, applications, updates[..at], update, notices[at])
    proof one_permit_each(office.standing())
    office.check_growth(update) catch problem {
      prove input.up_to(at).is_history(History { standings }, reports)
      fail Problem.in_update(at + 1, problem)
    }

    spec held = office.permits.held
    reports.push(office.apply(update, notices[at]))
    proof still_kept(winners(allocation.outcomes), updates[..at], update, held, office.permits.held)
    spec standings = standings + [office.standing()]
  }

  prove input.is_history(History { standings }, reports)
  proof members_are_apart(roster, applications, updates)
  waiting = office.waiting.map(party => party.id)
  AfterDraw { updates: reports, permits: office.permits.into_list(), waiting }
}

fn Office.new(
  trail: Trail,
  crew_plans: [CrewStay],
  parties: [Application],
  allocation: Allocation,
  applications: ProofOnly<List<Application>>,
) -> Office {
  from trail, crew_plans

  proved require is_draw_of(trail, crew_plans, parties, allocation)
  proved require every party in parties { applications.has(party) }

  claim result.is_settled()
  claim identical(result.input_so_far(), InputSoFar {
    trail,
    crew_plans,
    applications,
    updates: [],
  })

  claim identical(result.standing(), standing_after_draw(allocation.outcomes))
  claim every id: Text { result.standing().places_of(id) == Int(has_id(parties, id)) }

  drawn = allocation.outcomes
  var by_id = Map<Text, Frozen<Application>>(), waiting = List<Frozen<Application>>()
  for at, party in parties {
    invariant every id, each in by_id { each.id == id and applications.has(each) }
    invariant every each in waiting {
      applications.has(each)
        and Situation { trail, crew_plans, earlier: winners(drawn), party: each }.is_stuck()
    }

    invariant identical(waiting.map(each => each.id), standing_after_draw(drawn[..at]).waiting)
    invariant every id: Text {
      standing_after_draw(drawn[..at]).places_of(id) == Int(has_id(parties[..at], id))
    }

    prove identical(drawn[..at + 1], drawn[..at] + [drawn[at]])
    prove drawn[at].application == party.id and not has_id(parties[..at], party.id)

    // Fresh copies lie in memory in the order of the list, which makes each round of turns quicker.
    kept = Frozen.of(party)
    by_id[party.id] = kept
    if drawn[at].permit is none {
      proof loser_is_stuck(trail, crew_plans, drawn, at, party)
      waiting.push(kept)
    }
  }

  permits = drawn.filter(outcome => outcome.permit is not none)
  prove every camp: Text, night: Date {
    hiker_count(permits, camp, night) == hiker_count(drawn, camp, night)
  }

  Office {
    trail,
    crew_plans,
    neighbors: Neighbors.new(trail),
    parties: by_id,
    booked: allocation.booked,
    restrictions: Restrictions.new(),
    permits: Register.new(permits),
    waiting,
    applications,
    received: applications,
  }
}

// A larger party needs more places on every night of its permit. Closures need no test, since only
// a party that has set out can have a night at a closed camp.
fn Office.check_growth(self, update: Update) {
  proved require @has_one_permit_each()

  claim fails == outgrows(@trail, @crew_plans, @permits.held, update)

  change = update.change else return
  outcome = @permits.permit_of(change.id) else return
  extra = change.party_size - outcome.party_size
  if extra > 0 and outcome.permit is some(permit) {
    for stay in permit.stays {
      if stay.night <= update.on { fail Problem.too_late_to_grow(change.id, stay.night) }
      if @booked.room_at(@trail, stay.camp, stay.night) < extra {
        fail Problem.no_room_to_grow(change.id, stay.camp, stay.night)
      }
    }
  }
}

fn Office.apply(edit self, update: Update, notice: SetAside?) -> UpdateReport {
  proved require @is_settled()
  proved require if @restrictions.updates.last() is some(previous) { previous.on <= update.on }
  proved require @has_one_permit_each() and not outgrows(@trail, @crew_plans, @permits.held, update)
  proved require update.application is not none or notice is none

  claim @is_settled()
  claim identical(@restrictions.updates, old @restrictions.updates + [update])
  claim @input_so_far().is_step((old self).standing(), result, @standing())
  claim result.set_aside.first() == notice and result.set_aside.size <= 1
  claim every outcome in permits_after(old @permits.held, update) { @permits.held.has(outcome) }
  claim every id: Text {
    @standing().places_of(id)
      == if update.cancel == id {
        0
      } else {
        (old self).standing().places_of(id) + Int(joining(update, result.set_aside).has(id))
      }
  }

  spec past = self
  @restrictions.record(update)
  impact = @carry_out(update, notice)
  proof readies_turns(past, update, impact, self)
  turns = @give_turns(impact, proof_only(past))
  Impact { revoked, on_trail, set_aside, .. } = take impact
  UpdateReport { on: update.on, revoked, on_trail, set_aside, turns }
}

// Makes the update's own changes to the permits and the waiting list.
fn Office.carry_out(edit self, update: Update, notice: SetAside?) -> Impact {
  proved require @has_one_permit_each() and not outgrows(@trail, @crew_plans, @permits.held, update)
  proved require update.application is not none or notice is none

  claim @has_carried_out(old self, update, result)
  claim result.set_aside.first() == notice and result.set_aside.size <= 1

  match update.kind() {
    :cancel(id) => @cancel(update, id)
    :application(party) => @take_in(party, notice)
    :closure(_) => @close_camp(update)
    :change(change) => @change_party(change)
  }
}

// The party gives up its permit, or leaves the list.
fn Office.cancel(edit self, update: Update, id: Str) -> Impact {
  proved require update.cancel == id

  claim @has_carried_out(old self, update, result) and result.set_aside.is_empty()

  @waiting.retain(party => party.id != id)
  prove identical(
    @standing().waiting,
    (old self).standing().waiting.filter(each => update.cancel != each),
  )
  (_, freed) = @withdraw_permits(update)
  Impact { freed }
}

// A late party joins the end of the list, unless it has a notice that it's set aside.
fn Office.take_in(edit self, party: Application, notice: SetAside?) -> Impact {
  @received = proof_only(@received + [party])
  if notice is some(repeat) { return Impact { set_aside: [repeat] } }

  kept = Frozen.of(party)
  @parties[party.id] = kept
  @waiting.push(kept)
  Impact { newcomers: [party.id] }
}

// The parties whose permits are revoked go to the head of the list.
fn Office.close_camp(edit self, update: Update) -> Impact {
  proved require update.closure is not none

  claim @has_carried_out(old self, update, result) and result.set_aside.is_empty()

  on_trail = @permits.on_trail(update)
  (revoked, freed) = @withdraw_permits(update)

  // The list is moved, since copying a long one for every closure is slow.
  var waiting = revoked.map(id => @parties[id])
  waiting.append(replace(edit @waiting, []))
  @waiting = waiting
  prove identical(@standing().waiting, revoked + (old self).standing().waiting)
  Impact { revoked, on_trail, newcomers: revoked, freed }
}

// The party keeps its permit's trip, or its place on the list.
fn Office.change_party(edit self, change: Change) -> Impact {
  proved require @has_one_permit_each()
  proved require every outcome in @permits.held {
    if outcome.application == change.id
        and change.party_size > outcome.party_size
        and outcome.permit is some(permit) {
      every stay in permit.stays {
        has_places(@trail, @crew_plans, @permits.held, stay, change.party_size - outcome.party_size)
      }
    }
  }

  claim identical(
    @permits.held,
    (old @permits.held).map(outcome => changed_outcome(change, outcome)),
  )
  claim identical(@received, (old @received).map(party => changed_party(change, party)))
  claim identical(@standing().waiting, (old self).standing().waiting)
  claim every party in @waiting { party.id == change.id or (old @waiting).has(party) }
  claim @frees_only(old @booked, result.freed)
  claim identical(result, Impact { changed_id: change.id, freed: result.freed })

  Change { id, people, party_size } = change
  changed = Frozen.of(Application { ..@parties[id].value, people, party_size })
  @received = proof_only(@received.map(party => changed_party(change, party)))
  @parties[id] = changed
  for edit party in @waiting {
    if party.id == id { party = changed }
  }

  held = @permits.permit_of(id) else return Impact { changed_id: id }
  freed = nights_held_by([held], @trail, @booked)
  if held.permit is some(permit) {
    release_trip(edit @booked, permit, held.party_size)
    reserve_trip(edit @booked, @trail, permit, party_size)
  }

  proof resizing_counts(@permits.held, change, held)
  @permits.change(change)
  Impact { changed_id: id, freed }
}

// Returns the ids of the parties that lost their permits, and the nights that those held.
fn Office.withdraw_permits(edit self, update: Update) -> (List<Text>, Set<Freed>) {
  claim identical(
    @permits.held,
    (old @permits.held).filter(outcome => not takes_away(update, outcome)),
  )
  claim identical(
    result.0,
    ids_of((old @permits.held).filter(outcome => takes_away(update, outcome))),
  )
  claim @frees_only(old @booked, result.1)

  withdrawn = @permits.withdraw(update)
  prove every camp: Text, night: Date {
    hiker_count(old @permits.held, camp, night)
      == hiker_count(@permits.held, camp, night) + hiker_count(withdrawn, camp, night)
  }

  freed = nights_held_by(withdrawn, @trail, @booked)
  for at, outcome in withdrawn {
    invariant every camp: Text, night: Date {
      @booked.people_at(camp, night)
        == (old @booked).people_at(camp, night) - hiker_count(withdrawn[..at], camp, night)
    }

    if outcome.permit is some(permit) { release_trip(edit @booked, permit, outcome.party_size) }
  }

  (withdrawn.map(outcome => outcome.application), freed)
}

// Room only shrinks during the turns, so one round leaves nobody waiting who could be served.
// `past` is the office before the update.
fn Office.give_turns(edit self, impact: Impact, past: ProofOnly<Office>) -> List<Outcome> {
  proved require @comes_after(past, impact.freed)
    and identical(@received, @input_so_far().received())
  proved require every party in @waiting {
    impact.touches(party.id) or past.situation(party).is_stuck()
  }

  claim every party in @waiting { @situation(party).is_stuck() }
  claim identical(@permits.held, old @permits.held + winners(result))
  claim every outcome in result { heeds_closures(@restrictions.updates, outcome) }
  claim Round { input: @input_so_far(), held: old @permits.held, newcomers: impact.newcomers }.goes(
    (old self).standing().waiting,
    result,
    @standing().waiting,
  )
  claim every id: Text {
    @standing().places_of(id) == (old self).standing().places_of(id)
  }

  spec round = Round { input: @input_so_far(), held: @permits.held, newcomers: impact.newcomers }
  spec ids = @standing().waiting
  queue = replace(edit @waiting, [])  // Each party that doesn't win goes back on the list.
  newcomers = Set.of(impact.newcomers)
  var turns = List<Outcome>(), openings: Openings? = none
  for at, party in take queue {
    invariant @comes_after(past, impact.freed)
    invariant @has_all(openings, impact.freed)
    invariant every ahead in @waiting { @situation(ahead).is_stuck() }
    invariant identical(@permits.held, round.held + winners(turns))
    invariant every outcome in turns { heeds_closures(@restrictions.updates, outcome) }
    invariant round.goes(ids[..at], turns, @standing().waiting)
    invariant every id: Text {
      @standing().places_of(id)
        == Standing { permits: round.held, waiting: ids[..at] }.places_of(id)
    }

    prove identical(ids[..at + 1], ids[..at] + [party.id])

    // A party that has lost before is only reported if it wins, so a hopeless turn can be skipped.
    is_new = newcomers.has(party.id)
    if not is_new and @is_hopeless(party, impact, edit openings, past) {
      proof passing_over_goes(round, ids[..at], turns, @standing().waiting, party.id)
      @waiting.push(party)
      continue
    }

    spec ahead = @standing().waiting
    outcome = @give_turn(party)
    proof a_turn_goes(round, ids[..at], turns, ahead, ids[at], outcome)
    has_won = outcome.permit is not none
    if has_won { openings = none }  // The winner may have taken some of them.
    if has_won or is_new { turns.push(outcome) }
  }

  turns
}

// Whether a party that was already waiting is sure to lose again. The openings are only found once
// they're needed, and are left there for the next party.
fn Office.is_hopeless(
  self,
  party: Application,
  impact: Impact,
  edit openings: Openings?,
  past: ProofOnly<Office>,
) -> Bool {
  proved require @comes_after(past, impact.freed) and @has_all(openings, impact.freed)
  proved require impact.changed_id == party.id or past.situation(party).is_stuck()

  claim @has_all(openings, impact.freed)
  claim if result { @situation(party).is_stuck() }

  // A party that has changed its size may fit where no room was freed.
  if impact.changed_id == party.id { return false }

  turn = @turn_of(party)
  if openings is none { openings = Openings.new(turn, impact.freed) }
  open = openings else panic("they were just found")
  if open.can_serve(turn) { return false }
  proof is_still_stuck(open, turn, past.situation(party), impact.freed)
  true
}

// The party gets a permit, or goes to the end of the list.
fn Office.give_turn(edit self, take party: Frozen<Application>) -> Outcome {
  proved require @received.has(party) and identical(@received, @input_so_far().received())
  proved require every ahead in @waiting { @situation(ahead).is_stuck() }

  claim result.application == party.id
  claim @input_so_far().serves(old @permits.held, party.id, result)
  claim heeds_closures(@restrictions.updates, result)
  claim if result.permit is none {
    identical(self, Office { ..old self, waiting: old @waiting + [party] })
  } else {
    identical(@permits.held, old @permits.held + [result]) and identical(@waiting, old @waiting)
  }

  claim every camp: Text, night: Date {
    @booked.people_at(camp, night) >= (old @booked).people_at(camp, night)
  }

  claim every each in @waiting { @situation(each).is_stuck() }

  outcome = choose_trip(@turn_of(party))
  if outcome.permit is none { @waiting.push(party) } else { @issue(outcome, proof_only(party)) }
  outcome
}

fn Office.turn_of(self, party: Application) -> Turn {
  from self, party

  claim identical(result.situation(), @situation(party))

  Turn(@trail, @neighbors, @booked, @restrictions, party, @crew_plans, @permits.held)
}

fn Office.issue(edit self, outcome: Outcome, party: ProofOnly<Application>) {
  proved require @received.has(party) and answers(@trail, party, outcome)
  proved require outcome.permit is some(permit)
    and every stay in permit.stays { @situation(party).can_stay(stay.camp, stay.night) }
  proved require every ahead in @waiting { @situation(ahead).is_stuck() }

  claim identical(@permits.held, old @permits.held + [outcome])
  claim every camp: Text, night: Date {
    @booked.people_at(camp, night) >= (old @booked).people_at(camp, night)
  }

  claim every ahead in @waiting { @situation(ahead).is_stuck() }

  if outcome.permit is some(permit) {
    reserve_trip(edit @booked, @trail, permit, outcome.party_size)
  }

  @permits.add(outcome)
  prove every ahead in @waiting { @situation(ahead).is_stuck() } by {
    stays_stuck((old self).situation(ahead), @situation(ahead))
  }
}

spec fn Office.input_so_far(self) -> InputSoFar {
  InputSoFar {
    trail: @trail,
    crew_plans: @crew_plans,
    applications: @applications,
    updates: @restrictions.updates,
  }
}

spec fn Office.standing(self) -> Standing {
  Standing { permits: @permits.held, waiting: @waiting.map(party => party.id) }
}

spec fn Office.situation(self, party: Application) -> Situation {
  @input_so_far().situation(@permits.held, party)
}

// This holds between updates.
spec fn Office.is_settled(self) -> Bool {
  identical(@received, @input_so_far().received())
    and (every party in @waiting { @situation(party).is_stuck() })
    and every outcome in @permits.held { heeds_closures(@restrictions.updates, outcome) }
}

spec fn Office.has_one_permit_each(self) -> Bool {
  @permits.held.all_distinct(outcome => outcome.application)
}

// The update has done its own part since `past`, and nobody has had a turn yet.
spec fn Office.has_carried_out(self, past: Office, update: Update, impact: Impact) -> Bool {
  held = past.permits.held
  waited = past.standing().waiting.filter(id => update.cancel != id)
  late = joining(update, impact.set_aside)
  identical(@permits.held, permits_after(held, update))
    and identical(@received, received_after(past.received, update))
    and identical(impact.revoked, ids_of(held.filter(outcome => revokes(update, outcome))))
    and identical(impact.on_trail, ids_of(held.filter(outcome => finds_on_trail(update, outcome))))
    and identical(impact.newcomers, impact.revoked + late)
    and identical(@standing().waiting, impact.revoked + waited + late)
    and (every party in @waiting { impact.touches(party.id) or past.waiting.has(party) })
    and @frees_only(past.booked, impact.freed)
}

// The party has just joined the list, or has just changed.
spec fn Impact.touches(self, id: Text) -> Bool { @newcomers.has(id) or @changed_id == id }

// The openings, if they've been found, are up to date.
spec fn Office.has_all(self, openings: Openings?, freed: Set<Freed>) -> Bool {
  if openings is some(open) { open.has_all(@trail, @booked, @restrictions, freed) }
}

spec fn Office.frees_only(self, before: Ledger, freed: Set<Freed>) -> Bool {
  every camp: Text, night: Date {
    @booked.people_at(camp, night) >= before.people_at(camp, night)
      or was_freed(freed, @trail, before, camp, night)
  }
}

// No night has become easier to book since `past`, but for those that were freed.
spec fn Office.comes_after(self, past: Office, freed: Set<Freed>) -> Bool {
  identical(@trail, past.trail)
    and identical(@crew_plans, past.crew_plans)
    and @frees_only(past.booked, freed)
    and (every night: Date {
      if is_past(past.restrictions.updates, night) { is_past(@restrictions.updates, night) }
    })
    and every camp: Text, night: Date {
      if is_closed_by(past.restrictions.updates, camp, night) {
        is_closed_by(@restrictions.updates, camp, night)
      }
    }
}

pub spec fn AfterDraw.standing(self) -> Standing {
  Standing { permits: @permits, waiting: @waiting }
}

pub spec fn is_draw_of(
  trail: Trail,
  crew_plans: [CrewStay],
  parties: [Application],
  allocation: Allocation,
) -> Bool {
  drawn = allocation.outcomes
  parties.all_distinct(party => party.id)
    and allocation.booked.holds_only(crew_plans, drawn)
    and allocation.booked.is_within_capacity(trail)
    and drawn.size == parties.size
    and every at, outcome in drawn {
      Situation { trail, crew_plans, earlier: drawn[..at], party: parties[at] }.is_served_by(
        outcome
      )
    }
}
