// Follows who is in, with a permit or waiting, through the updates, and finds their mistakes.
//
// Winning and being revoked only move a party between the permits and the waiting list, so none of
// this depends on the lottery.
import time { Date }
import ./application { Application, check_places, person_key }
import ./dates { check_closure }
import ./entries { SetAside, are_apart, find_repeat, record_people }
import ./entry_rules { entrants, is_notice_for, is_repeat }
import ./problem { Problem }
import ./rules { is_on_trail, share_a_person }
import ./trail { Trail }
import ./update { Update }
import ./update_rules { are_sound, has_id, is_notice_of, is_sound, is_used, members, members_after }

data Roster {
  today: Date? = none,
  parties: Map<Text, read Application> = Map(),  // those that are in, by id
  entered_on: Map<Text, Str> = Map(),            // their ids, by the key of each person on them
  used_ids: Set<Text>,
}

// Returns an item for each update, which is a notice if it's an application that's set aside. Fails
// at the first update that has a mistake. `entered` are those of `applications` that were drawn.
pub fn screen_updates(
  trail: Trail,
  applications: [Application],
  entered: [Application],
  updates: [Update],
) -> List<SetAside?> {
  proved require identical(entered, entrants(applications)) and are_apart(entered)
  proved require applications.all_distinct(party => party.id)
  proved require every party in entered { applications.has(party) }

  claim succeeds == are_sound(trail, applications, updates)
  claim if succeeds {
    result.size == updates.size and every at, update in updates {
      is_notice_of(update, members(applications, updates[..at]), result[at])
    }
  }

  claim if succeeds {
    every a in members(applications, updates) {
      every b in members(applications, updates) { a == b or not share_a_person(a.people, b.people) }
    }
  }

  var roster = Roster { used_ids: Set.of(applications.map(party => party.id)) }
  for at, party in entered {
    invariant roster.lists(entered[..at])

    prove not has_id(entered[..at], party.id)
    prove not is_repeat(party, entered[..at])
    roster.enter(party, proof_only(entered[..at]))
  }

  var notices = List<SetAside?>()
  for at, update in updates {
    invariant roster.follows(applications, updates[..at])
    invariant are_sound(trail, applications, updates[..at])
    invariant notices.size == at
    invariant every i in 0..at {
      is_notice_of(updates[i], members(applications, updates[..i]), notices[i])
    }

    notice = roster.record(
      trail,
      update,
      proof_only(applications),
      proof_only(updates[..at]),
    ) catch problem {
      fail Problem.in_update(at + 1, problem)
    }

    prove identical(updates[..at + 1], updates[..at] + [update])
    notices.push(notice)
  }

  notices
}

fn Roster.record(
  edit self,
  trail: Trail,
  update: Update,
  applications: ProofOnly<List<Application>>,
  earlier: ProofOnly<List<Update>>,
) -> SetAside? {
  from update

  proved require @follows(applications, earlier)

  claim succeeds == is_sound(trail, applications, earlier, update)
  claim if succeeds { @follows(applications, earlier + [update]) }
  claim if succeeds { is_notice_of(update, members(applications, earlier), result) }

  spec before = members(applications, earlier)
  prove identical((earlier + [update])[..earlier.size], earlier)
  prove identical(members(applications, earlier + [update]), members_after(before, update))
  if @today is some(previous) and update.on < previous {
    fail Problem.date_out_of_order(update.on, previous)
  }

  if update.on > trail.season.last { fail Problem.date_after_season(update.on) }
  @today = update.on
  if update.closure is some(closure) {
    if not trail.camps.has(closure.camp) { fail Problem.unknown_closure_camp(closure.camp) }
    check_closure(trail, closure.camp, closure.nights)
  }

  if update.cancel is some(id) { @cancel(id, proof_only(before)) }
  if update.application is some(party) { @admit(trail, party, proof_only(before)) } else { none }
}

fn Roster.cancel(edit self, id: Str, before: ProofOnly<List<Application>>) {
  proved require @lists(before)

  claim succeeds == has_id(before, id)
  claim if succeeds { @lists(before.filter(party => party.id != id)) }

  party = @parties.swap_remove(id) else fail Problem.nothing_to_cancel(id)
  for at, person in party.people {
    invariant every key: Text {
      @entered_on.get(key)
        == if any gone in party.people[..at] { person_key(gone) == key } {
          none
        } else {
          (old @entered_on).get(key)
        }
    }

    _ = @entered_on.swap_remove(person_key(person))
  }
}

fn Roster.admit(
  edit self,
  trail: Trail,
  party: Application,
  before: ProofOnly<List<Application>>,
) -> SetAside? {
  from party

  proved require @lists(before)

  claim succeeds
    == (not (old @used_ids).has(party.id)
      and every trip in party.trips { is_on_trail(trail, trip) })
  claim every id: Text {
    @used_ids.has(id) == ((old @used_ids).has(id) or id == party.id)
  }

  claim if succeeds {
    if result is some(notice) {
      is_repeat(party, before) and is_notice_for(party, before, notice) and @lists(before)
    } else {
      not is_repeat(party, before) and @lists(before + [party])
    }
  }

  if not @used_ids.add(party.id) { fail Problem.repeated_id(party.id) }
  for trip in party.trips { check_places(trail, party.id, trip) }
  notice = find_repeat(@entered_on, party)
  if notice is none { @enter(party, before) }
  notice
}

fn Roster.enter(edit self, party: Application, before: ProofOnly<List<Application>>) {
  from party

  proved require @lists(before) and @used_ids.has(party.id)
  proved require not has_id(before, party.id) and not is_repeat(party, before)

  claim @lists(before + [party])

  @parties[party.id] = party
  record_people(edit @entered_on, party)
}

spec fn Roster.follows(self, applications: [Application], updates: [Update]) -> Bool {
  @today == updates.last()?.on
    and @lists(members(applications, updates))
    and every id: Text { @used_ids.has(id) == is_used(applications, updates, id) }
}

// The roster has just these parties, and just their people.
spec fn Roster.lists(self, parties: [Application]) -> Bool {
  (every party in parties {
    @parties.get(party.id) == party
      and @used_ids.has(party.id)
      and every person in party.people { @entered_on.get(person_key(person)) == party.id }
  })
    and (every id, _ in @parties { has_id(parties, id) })
    and every key, id in @entered_on {
      any party in parties {
        party.id == id and any person in party.people { person_key(person) == key }
      }
    }
}
