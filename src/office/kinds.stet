// What each kind of update does to the permits and the waiting list, before anyone has a turn.
part of office

// `notice` is from the roster.
fn Office.carry_out(edit self, update: Update, notice: SetAside?) -> Impact {
  proved require @has_one_permit_each() and not outgrows(@trail, @crew_plans, @permits.held, update)
  proved require update.application is not none or notice is none

  claim @has_carried_out(old self, update, result)
  claim result.set_aside.first() == notice and result.set_aside.size <= 1

  match update.kind() {
    :cancel(id) => @cancel(update, id)
    :application(party) => @take_in(party, notice)
    :closure(_) => @close_camp(update)
    :change(change) => @change_party(change)
  }
}

// The party gives up its permit, or leaves the list.
fn Office.cancel(edit self, update: Update, id: Str) -> Impact {
  proved require update.cancel == id

  claim @has_carried_out(old self, update, result) and result.set_aside.is_empty()

  @waiting.retain(party => party.id != id)
  prove identical(
    @standing().waiting,
    (old self).standing().waiting.filter(each => update.cancel != each),
  )
  (_, freed) = @withdraw_permits(update)
  Impact { freed }
}

// A late party joins the end of the list, unless it has a notice that it's set aside.
fn Office.take_in(edit self, party: Application, notice: SetAside?) -> Impact {
  @received = proof_only(@received + [party])
  if notice is some(repeat) { return Impact { set_aside: [repeat] } }

  kept = Frozen.of(party)
  @parties[party.id] = kept
  @waiting.push(kept)
  Impact { newcomers: [party.id] }
}

// The parties whose permits are revoked go to the head of the list.
fn Office.close_camp(edit self, update: Update) -> Impact {
  proved require update.closure is not none

  claim @has_carried_out(old self, update, result) and result.set_aside.is_empty()

  on_trail = @permits.on_trail(update)
  (revoked, freed) = @withdraw_permits(update)

  // The list is moved, since copying a long one for every closure is slow.
  var waiting = revoked.map(id => @parties[id])
  waiting.append(replace(edit @waiting, []))
  @waiting = waiting
  prove identical(@standing().waiting, revoked + (old self).standing().waiting)
  Impact { revoked, on_trail, newcomers: revoked, freed }
}

// The party keeps its permit's trip, or its place on the list.
fn Office.change_party(edit self, change: Change) -> Impact {
  proved require @has_one_permit_each()
  proved require every outcome in @permits.held {
    if outcome.application == change.id
        and change.party_size > outcome.party_size
        and outcome.permit is some(permit) {
      every stay in permit.stays {
        has_places(@trail, @crew_plans, @permits.held, stay, change.party_size - outcome.party_size)
      }
    }
  }

  claim identical(
    @permits.held,
    (old @permits.held).map(outcome => changed_outcome(change, outcome)),
  )
  claim identical(@received, (old @received).map(party => changed_party(change, party)))
  claim identical(@standing().waiting, (old self).standing().waiting)
  claim every party in @waiting { party.id == change.id or (old @waiting).has(party) }
  claim @frees_only(old @booked, result.freed)
  claim identical(result, Impact { changed_id: change.id, freed: result.freed })

  Change { id, people, party_size } = change
  changed = Frozen.of(Application { ..@parties[id].value, people, party_size })
  @received = proof_only(@received.map(party => changed_party(change, party)))
  @parties[id] = changed
  for edit party in @waiting {
    if party.id == id { party = changed }
  }

  held = @permits.permit_of(id) else return Impact { changed_id: id }
  freed = nights_held_by([held], @trail, @booked)
  if held.permit is some(permit) {
    release_trip(edit @booked, permit, held.party_size)
    reserve_trip(edit @booked, @trail, permit, party_size)
  }

  proof resizing_counts(@permits.held, change, held)
  @permits.change(change)
  Impact { changed_id: id, freed }
}

// Returns the ids of the parties that lost their permits, and the nights that those held.
fn Office.withdraw_permits(edit self, update: Update) -> (List<Text>, Set<Freed>) {
  claim identical(
    @permits.held,
    (old @permits.held).filter(outcome => not takes_away(update, outcome)),
  )
  claim identical(
    result.0,
    ids_of((old @permits.held).filter(outcome => takes_away(update, outcome))),
  )
  claim @frees_only(old @booked, result.1)

  withdrawn = @permits.withdraw(update)
  prove every camp: Text, night: Date {
    hiker_count(old @permits.held, camp, night)
      == hiker_count(@permits.held, camp, night) + hiker_count(withdrawn, camp, night)
  }

  freed = nights_held_by(withdrawn, @trail, @booked)
  for at, outcome in withdrawn {
    invariant every camp: Text, night: Date {
      @booked.people_at(camp, night)
        == (old @booked).people_at(camp, night) - hiker_count(withdrawn[..at], camp, night)
    }

    if outcome.permit is some(permit) { release_trip(edit @booked, permit, outcome.party_size) }
  }

  (withdrawn.map(outcome => outcome.application), freed)
}

// The update has done its own part since `past`, and nobody has had a turn yet.
spec fn Office.has_carried_out(self, past: Office, update: Update, impact: Impact) -> Bool {
  held = past.permits.held
  waited = past.standing().waiting.filter(id => update.cancel != id)
  late = joining(update, impact.set_aside)
  identical(@permits.held, permits_after(held, update))
    and identical(@received, received_after(past.received, update))
    and identical(impact.revoked, ids_of(held.filter(outcome => revokes(update, outcome))))
    and identical(impact.on_trail, ids_of(held.filter(outcome => finds_on_trail(update, outcome))))
    and identical(impact.newcomers, impact.revoked + late)
    and identical(@standing().waiting, impact.revoked + waited + late)
    and (every party in @waiting { impact.touches(party.id) or past.waiting.has(party) })
    and @frees_only(past.booked, impact.freed)
}
