// The lemmas behind the office's claims.
part of office

// The later winners only took more room.
proof fn loser_is_stuck(
  trail: Trail,
  crew_plans: [CrewStay],
  drawn: [Outcome],
  at: Int,
  party: Application,
) {
  require 0 <= at < drawn.size, drawn[at].permit is none
  require Situation { trail, crew_plans, earlier: drawn[..at], party }.is_served_by(drawn[at])

  claim Situation { trail, crew_plans, earlier: winners(drawn), party }.is_stuck()

  prove every camp: Text, night: Date {
    hiker_count(winners(drawn), camp, night) == hiker_count(drawn, camp, night)
  }

  stays_stuck(
    Situation { trail, crew_plans, earlier: drawn[..at], party },
    Situation { trail, crew_plans, earlier: winners(drawn), party },
  )
}

proof fn passing_over_goes(
  round: Round,
  queue: [Text],
  turns: [Outcome],
  waiting: [Text],
  id: Text,
) {
  require round.goes(queue, turns, waiting), not round.newcomers.has(id)
  require round.input.is_stuck(round.held + winners(turns), id)

  claim round.goes(queue + [id], turns, waiting + [id])
}

proof fn a_turn_goes(
  round: Round,
  queue: [Text],
  turns: [Outcome],
  waiting: [Text],
  id: Text,
  outcome: Outcome,
) {
  require round.goes(queue, turns, waiting)
  require round.input.serves(round.held + winners(turns), id, outcome)

  claim if outcome.permit is not none { round.goes(queue + [id], turns + [outcome], waiting) }
  claim if outcome.permit is none and round.newcomers.has(id) {
    round.goes(queue + [id], turns + [outcome], waiting + [id])
  }

  claim if outcome.permit is none and not round.newcomers.has(id) {
    round.goes(queue + [id], turns, waiting + [id])
  }
}

proof fn members_change(
  trail: Trail,
  applications: [Application],
  earlier: [Update],
  update: Update,
  notice: SetAside?,
) {
  require is_sound(trail, applications, earlier, update)
  require is_notice_of(update, members(applications, earlier), notice)

  claim every id: Text {
    Int(has_id(members(applications, earlier + [update]), id))
      == if update.cancel == id {
        0
      } else {
        Int(has_id(members(applications, earlier), id))
          + Int(update.application is some(party) and party.id == id and notice is none)
      }
  }

  prove identical((earlier + [update])[..earlier.size], earlier)
  prove identical(
    members(applications, earlier + [update]),
    members_after(members(applications, earlier), update),
  )
}

// An update that's carried out in a settled office leaves it as the turns expect to find it.
proof fn readies_turns(past: Office, update: Update, impact: Impact, now: Office) {
  require past.is_settled(), now.has_carried_out(past, update, impact)
  require if past.restrictions.updates.last() is some(previous) { previous.on <= update.on }
  require identical(now.input_so_far(), InputSoFar {
    ..past.input_so_far(),
    updates: past.restrictions.updates + [update],
  })

  claim now.comes_after(past, impact.freed)
  claim identical(now.received, now.input_so_far().received())
  claim every outcome in now.permits.held { heeds_closures(now.restrictions.updates, outcome) }
  claim every id: Text {
    now.standing().places_of(id)
      == if update.cancel == id {
        0
      } else {
        past.standing().places_of(id) + Int(joining(update, impact.set_aside).has(id))
      }
  }

  earlier = past.restrictions.updates
  closures_stay_heeded(earlier, update, past.permits.held)
  places_after_update(update, past.standing(), joining(update, impact.set_aside))
}

// A revoked party only trades its permit for a place on the list.
proof fn places_after_update(update: Update, before: Standing, late: [Text]) {
  spec held = permits_after(before.permits, update)
  spec revoked = ids_of(before.permits.filter(outcome => revokes(update, outcome)))
  spec queue = revoked + before.waiting.filter(id => update.cancel != id) + late

  claim every id: Text {
    Standing { permits: held, waiting: queue }.places_of(id)
      == late.count(other => other == id)
        + if update.cancel == id { 0 } else { before.places_of(id) }
  }

  prove if update.change is not none {
    revoked.is_empty() and every id: Text {
      held.count(outcome => outcome.application == id)
        == before.permits.count(outcome => outcome.application == id)
    }
  }

  prove every id: Text {
    held.count(outcome => outcome.application == id) + revoked.count(other => other == id)
      == if update.cancel == id {
        0
      } else {
        before.permits.count(outcome => outcome.application == id)
      }
  }

  prove every id: Text {
    before.waiting.filter(other => update.cancel != other).count(other => other == id)
      == if update.cancel == id { 0 } else { before.waiting.count(other => other == id) }
  }
}

proof fn still_kept(
  won: [Outcome],
  earlier: [Update],
  update: Update,
  before: [Outcome],
  after: [Outcome],
) {
  require every outcome in won {
    is_kept(before, earlier, outcome) or any each in earlier { takes_away(each, outcome) }
  }

  require every outcome in permits_after(before, update) { after.has(outcome) }

  claim every outcome in won {
    is_kept(after, earlier + [update], outcome)
      or any each in earlier + [update] { takes_away(each, outcome) }
  }
}

proof fn one_permit_each(standing: Standing) {
  require every id: Text { standing.places_of(id) <= 1 }

  claim standing.permits.all_distinct(outcome => outcome.application)

  permits = standing.permits
  prove every j, later in permits {
    every i in 0..j { permits[i].application != later.application }
  } by {
    prove standing.places_of(later.application) <= 1
  }
}

proof fn closures_stay_heeded(earlier: [Update], update: Update, permits: [Outcome]) {
  require every outcome in permits { heeds_closures(earlier, outcome) }
  require every outcome in permits {
    if outcome.permit is some(permit) {
      every stay in permit.stays { permit.stays[0].night <= stay.night }
    }
  }

  claim every outcome in permits_after(permits, update) {
    heeds_closures(earlier + [update], outcome)
  }
}

// A change only alters the count on the nights of that party's own permit.
proof fn resizing_counts(permits: [Outcome], change: Change, held: Outcome) {
  require permits.all_distinct(outcome => outcome.application)
  require permits.has(held), held.application == change.id

  claim every camp: Text, night: Date {
    hiker_count(permits.map(outcome => changed_outcome(change, outcome)), camp, night)
      == hiker_count(permits, camp, night)
        - hikers_in(held, camp, night)
        + hikers_in(changed_outcome(change, held), camp, night)
  }

  changed = permits.map(outcome => changed_outcome(change, outcome))
  if permits.find(held) is some(at) {
    prove identical(changed, permits[..at] + [changed_outcome(change, held)] + permits[at + 1..])
  }
}
