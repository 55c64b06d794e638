// Follows who is in, with a permit or waiting, through the updates, and finds their mistakes.
//
// Winning and being revoked only move a party between the permits and the waiting list, so none of
// this depends on the lottery.
import time { Date }
import ./application { Application, check_places, person_key }
import ./dates { check_closure }
import ./entries { SetAside, are_apart, find_repeat, record_people }
import ./entry_rules { entrants, is_notice_for, is_repeat }
import ./problem { Problem }
import ./rules { is_on_trail, share_a_person }
import ./trail { Trail }
import ./update { Update }
import ./update_rules { are_sound, has_id, is_notice_of, is_sound, is_used, members, members_after }

data Roster {
  today: Date? = none,
  parties: Map<Text, read Application> = Map(),  // those that are in, by id
  entered_on: Map<Text, Str> = Map(),            // their ids, by the key of each person on them
  used_ids: Set<Text>,
}

// Returns an item for each update, which is a notice if it's an application that's set aside. Fails
// at the first update that has a mistake. `entered` are those of `applications` that were drawn.
pub fn screen_updates(
  trail: Trail,
  applications: [Application],
  entered: [Application],
  updates: [Update],
) -> List<SetAside?> {
  proved require identical(entered, entrants(applications)) and are_apart(entered)
  proved require applications.all_distinct(party => party.id)

  claim succeeds == are_sound(trail, applications, updates)
  claim if succeeds {
    result.size == updates.size and every at, update in updates {
      is_notice_of(update, members(applications, updates[..at]), result[at])
    }
  }

  claim if succeeds {
    every a in members(applications, updates) {
      every b in members(applications, updates) { a == b or not share_a_person(a.people, b.people) }
    }
  }

  var roster = Roster { used_ids: Set.of(applications.map(party => party.id)) }
  for at, party in entered {
    invariant roster.lists(entered[..at])

    prove not has_id(entered[..at], party.id)
    prove not is_repeat(party, entered[..at])
    spec past = roster
    roster.enter(party)
    proof lists_one_more(past, roster, entered[..at], party)
    prove identical(entered[..at + 1], entered[..at] + [party])
  }

  var notices = List<SetAside?>()
  for at, update in updates {
    invariant roster.follows(applications, updates[..at])
    invariant are_sound(trail, applications, updates[..at])
    invariant notices.size == at
    invariant every i in 0..at {
      is_notice_of(updates[i], members(applications, updates[..i]), notices[i])
    }

    notice = roster.record(
      trail,
      update,
      proof_only(applications),
      proof_only(updates[..at]),
    ) catch problem {
      fail Problem.in_update(at + 1, problem)
    }

    prove identical(updates[..at + 1], updates[..at] + [update])
    notices.push(notice)
  }

  notices
}

fn Roster.record(
  edit self,
  trail: Trail,
  update: Update,
  applications: ProofOnly<List<Application>>,
  earlier: ProofOnly<List<Update>>,
) -> SetAside? {
  from update

  proved require @follows(applications, earlier)

  claim succeeds == is_sound(trail, applications, earlier, update)
  claim if succeeds { @follows(applications, earlier + [update]) }
  claim if succeeds { is_notice_of(update, members(applications, earlier), result) }

  spec before = members(applications, earlier)
  prove identical((earlier + [update])[..earlier.size], earlier)
  prove identical(members(applications, earlier + [update]), members_after(before, update))
  if @today is some(previous) and update.on < previous {
    fail Problem.date_out_of_order(update.on, previous)
  }

  if update.on > trail.season.last { fail Problem.date_after_season(update.on) }
  @today = update.on
  if update.closure is some(closure) {
    if not trail.camps.has(closure.camp) { fail Problem.unknown_closure_camp(closure.camp) }
    check_closure(trail, closure.camp, closure.nights)
  }

  spec past = self
  if update.cancel is some(id) {
    @cancel(id)
    proof lists_all_but(past, self, before, id)
  }

  var notice: SetAside? = none
  if update.application is some(party) {
    if not @used_ids.add(party.id) { fail Problem.repeated_id(party.id) }
    for trip in party.trips { check_places(trail, party.id, trip) }
    notice = find_repeat(@entered_on, party)
    prove is_notice_of(update, before, notice)
    if notice is none {
      @enter(party)
      proof lists_one_more(past, self, before, party)
    }
  }

  prove @lists(members_after(before, update))
  prove every id: Text {
    @used_ids.has(id) == is_used(applications, earlier + [update], id)
  }

  notice
}

fn Roster.cancel(edit self, id: Str) {
  claim succeeds == (old @parties).has(id)
  claim if succeeds { @is_without(old self, id) }

  party = @parties.swap_remove(id) else fail Problem.nothing_to_cancel(id)
  for at, person in party.people {
    invariant every key: Text {
      @entered_on.get(key)
        == if has_key(party.people[..at], key) { none } else { (old @entered_on).get(key) }
    }

    _ = @entered_on.swap_remove(person_key(person))
  }
}

fn Roster.enter(edit self, party: Application) {
  from party

  claim @is_with(old self, party)

  @parties[party.id] = party
  record_people(edit @entered_on, party)
}

spec fn Roster.follows(self, applications: [Application], updates: [Update]) -> Bool {
  @today == updates.last()?.on
    and @lists(members(applications, updates))
    and every id: Text { @used_ids.has(id) == is_used(applications, updates, id) }
}

// The roster has just these parties, and just their people.
spec fn Roster.lists(self, parties: [Application]) -> Bool {
  opaque
  (every party in parties {
    @parties.get(party.id) == party
      and every person in party.people { @entered_on.get(person_key(person)) == party.id }
  })
    and (every id, _ in @parties { has_id(parties, id) })
    and every key, id in @entered_on {
      any party in parties {
        party.id == id and any person in party.people { person_key(person) == key }
      }
    }
}

spec fn has_key(people: [Text], key: Text) -> Bool {
  any person in people { person_key(person) == key }
}

spec fn Roster.is_with(self, past: Roster, party: Application) -> Bool {
  (every id: Text {
    @parties.get(id) == if id == party.id { party } else { past.parties.get(id) }
  })
    and every key: Text {
      @entered_on.get(key)
        == if has_key(party.people, key) { party.id } else { past.entered_on.get(key) }
    }
}

spec fn Roster.is_without(self, past: Roster, gone: Str) -> Bool {
  past.parties.get(gone) is some(party)
    and (every id: Text {
      @parties.get(id) == if id == gone { none } else { past.parties.get(id) }
    })
    and every key: Text {
      @entered_on.get(key)
        == if has_key(party.people, key) { none } else { past.entered_on.get(key) }
    }
}

proof fn lists_one_more(past: Roster, now: Roster, parties: [Application], party: Application) {
  require past.lists(parties), now.is_with(past, party)
  require not has_id(parties, party.id), not is_repeat(party, parties)

  claim now.lists(parties + [party])
}

proof fn lists_all_but(past: Roster, now: Roster, parties: [Application], id: Str) {
  require past.lists(parties), now.is_without(past, id)

  claim now.lists(parties.filter(party => party.id != id))
}
