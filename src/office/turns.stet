// The round of turns that the waiting list has after each update.
part of office

// Room only shrinks during the turns, so one round leaves nobody waiting who could be served.
// `past` is the office before the update.
fn Office.give_turns(edit self, impact: Impact, past: ProofOnly<Office>) -> List<Outcome> {
  proved require @comes_after(past, impact.freed)
    and identical(@received, @input_so_far().received())
  proved require every party in @waiting {
    impact.touches(party.id) or past.situation(party).is_stuck()
  }

  claim every party in @waiting { @situation(party).is_stuck() }
  claim identical(@permits.held, old @permits.held + winners(result))
  claim every outcome in result { heeds_closures(@restrictions.updates, outcome) }
  claim Round { input: @input_so_far(), held: old @permits.held, newcomers: impact.newcomers }.goes(
    (old self).standing().waiting,
    result,
    @standing().waiting,
  )
  claim every id: Text {
    @standing().places_of(id) == (old self).standing().places_of(id)
  }

  spec round = Round { input: @input_so_far(), held: @permits.held, newcomers: impact.newcomers }
  spec ids = @standing().waiting
  queue = replace(edit @waiting, [])  // Each party that doesn't win goes back on the list.
  newcomers = Set.of(impact.newcomers)
  var turns = List<Outcome>(), openings: Openings? = none
  for at, party in take queue {
    // Nobody who has been put back on the list could be served now, so no winner jumps the queue.
    invariant every ahead in @waiting { @situation(ahead).is_stuck() }
    invariant identical(@permits.held, round.held + winners(turns))
    invariant round.goes(ids[..at], turns, @standing().waiting)
    invariant every id: Text {
      @standing().places_of(id)
        == Standing { permits: round.held, waiting: ids[..at] }.places_of(id)
    }

    prove identical(ids[..at + 1], ids[..at] + [party.id])

    // A party that has lost before is only reported if it wins, so a hopeless turn can be skipped.
    is_new = newcomers.has(party.id)
    if not is_new and @is_hopeless(party, impact, edit openings, past) {
      proof passing_over_goes(round, ids[..at], turns, @standing().waiting, party.id)
      @waiting.push(party)
      continue
    }

    spec ahead = @standing().waiting
    outcome = @give_turn(party)
    proof a_turn_goes(round, ids[..at], turns, ahead, ids[at], outcome)
    has_won = outcome.permit is not none
    if has_won { openings = none }  // The winner may have taken some of them.
    if has_won or is_new { turns.push(outcome) }
  }

  turns
}

// Whether a party that was already waiting is sure to lose again. The first party to need the
// openings finds them, and leaves them for the next.
fn Office.is_hopeless(
  self,
  party: Application,
  impact: Impact,
  edit openings: Openings?,
  past: ProofOnly<Office>,
) -> Bool {
  proved require @comes_after(past, impact.freed) and @knows_openings(openings, impact.freed)
  proved require impact.changed_id == party.id or past.situation(party).is_stuck()

  claim @knows_openings(openings, impact.freed)
  claim if result { @situation(party).is_stuck() }

  // A party that has changed its size may fit where no room was freed.
  if impact.changed_id == party.id { return false }

  turn = @turn_of(party)
  if openings is none { openings = Openings.new(turn, impact.freed) }
  open = openings else panic("they were just found")
  if open.can_serve(turn) { return false }
  proof is_still_stuck(open, turn, past.situation(party), impact.freed)
  true
}

// The party gets a permit, or goes to the end of the list.
fn Office.give_turn(edit self, take party: Frozen<Application>) -> Outcome {
  proved require @received.has(party) and identical(@received, @input_so_far().received())
  proved require every ahead in @waiting { @situation(ahead).is_stuck() }

  claim result.application == party.id
  claim @input_so_far().serves(old @permits.held, party.id, result)
  claim heeds_closures(@restrictions.updates, result)
  claim if result.permit is none {
    identical(self, Office { ..old self, waiting: old @waiting + [party] })
  } else {
    identical(@permits.held, old @permits.held + [result]) and identical(@waiting, old @waiting)
  }

  claim every camp: Text, night: Date {
    @booked.people_at(camp, night) >= (old @booked).people_at(camp, night)
  }

  claim every each in @waiting { @situation(each).is_stuck() }

  outcome = choose_trip(@turn_of(party))
  if outcome.permit is none { @waiting.push(party) } else { @issue(outcome, proof_only(party)) }
  outcome
}

fn Office.turn_of(self, party: Application) -> Turn {
  from self, party

  claim identical(result.situation(), @situation(party))

  Turn(@trail, @neighbors, @booked, @restrictions, party, @crew_plans, @permits.held)
}

fn Office.issue(edit self, outcome: Outcome, party: ProofOnly<Application>) {
  proved require @received.has(party) and answers(@trail, party, outcome)
  proved require outcome.permit is some(permit)
    and every stay in permit.stays { @situation(party).can_stay(stay.camp, stay.night) }
  proved require every ahead in @waiting { @situation(ahead).is_stuck() }

  claim identical(@permits.held, old @permits.held + [outcome])
  claim every camp: Text, night: Date {
    @booked.people_at(camp, night) >= (old @booked).people_at(camp, night)
  }

  claim every ahead in @waiting { @situation(ahead).is_stuck() }

  if outcome.permit is some(permit) {
    reserve_trip(edit @booked, @trail, permit, outcome.party_size)
  }

  @permits.add(outcome)
  prove every ahead in @waiting { @situation(ahead).is_stuck() } by {
    stays_stuck((old self).situation(ahead), @situation(ahead))
  }
}

// The openings, if they've been found, are up to date.
spec fn Office.knows_openings(self, openings: Openings?, freed: Set<Freed>) -> Bool {
  if openings is some(open) { open.has_all(@trail, @booked, @restrictions, freed) }
}

// No night has become easier to book since `past`, but for those that were freed.
spec fn Office.comes_after(self, past: Office, freed: Set<Freed>) -> Bool {
  identical(@trail, past.trail)
    and identical(@crew_plans, past.crew_plans)
    and @frees_only(past.booked, freed)
    and (every night: Date {
      if is_past(past.restrictions.updates, night) { is_past(@restrictions.updates, night) }
    })
    and every camp: Text, night: Date {
      if is_closed_by(past.restrictions.updates, camp, night) {
        is_closed_by(@restrictions.updates, camp, night)
      }
    }
}
