// Follows who is in, with a permit or waiting, through the updates, and finds their mistakes.
//
// Winning and being revoked only move a party between the permits and the waiting list, so none of
// this depends on the lottery. Whether a party can grow does, and is left to the office.
import time { Date }
import ./application { Application, Person, check_places, person_key }
import ./dates { check_closure, check_update_date }
import ./entries { SetAside, are_apart, find_repeat, record_people }
import ./entry_rules { entrants, is_repeat }
import ./problem { Problem }
import ./trail { Trail }
import ./update { Change, Update }
import ./update_rules {
  are_sound, changed_party, has_id, is_notice_of, is_sound, is_used, may_change, members,
  members_after, share_nobody,
}

pub type Roster {
  today: Date? = none,
  people: Map<Str, [Person]> = Map(),  // of the parties that are in, by id
  entered_on: Map<Text, Str> = Map(),  // their ids, by the key of each person on them
  used_ids: Set<Str>,
}

// `entered` are those of `applications` that were drawn.
pub fn Roster.new(applications: [Application], entered: [Application]) -> Roster {
  from applications, entered

  proved require identical(entered, entrants(applications)) and are_apart(entered)
  proved require applications.all_distinct(party => party.id)

  claim result.follows(applications, [])

  prove have_own_ids(entered)
  var roster = Roster { used_ids: Set.of(applications.map(party => party.id[..])) }
  for at, party in entered {
    invariant roster.lists(entered[..at])

    prove not has_id(entered[..at], party.id)
    prove not is_repeat(party, entered[..at])
    spec past = roster
    roster.enter(party.id, party.people)
    proof lists_one_more(past, roster, entered[..at], party)
    prove identical(entered[..at + 1], entered[..at] + [party])
  }

  roster
}

// Goes on through the updates from the first that has no notice, and fails if one has a mistake.
// Each gets a notice, which is some if it's an application that's set aside. It pauses after a
// change, since the earliest mistake may be that the party can't grow.
pub fn Roster.screen(
  edit self,
  trail: Trail,
  updates: [Update],
  edit notices: List<SetAside?>,
  applications: ProofOnly<List<Application>>,
) {
  from updates

  proved require @has_screened(trail, applications, updates, notices)

  claim if fails { not are_sound(trail, applications, updates) }
  claim if succeeds { @has_screened(trail, applications, updates, notices) }
  claim if succeeds {
    notices.size > (old notices).size or notices.size == updates.size
  }

  for at in notices.size..updates.size {
    invariant notices.size == at and @has_screened(trail, applications, updates, notices)

    update = updates[at]
    notice = @record(trail, update, applications, proof_only(updates[..at])) catch problem {
      fail Problem.in_update(at + 1, problem)
    }

    prove identical(updates[..at + 1], updates[..at] + [update])
    notices.push(notice)
    if update.change is not none { return }
  }
}

fn Roster.record(
  edit self,
  trail: Trail,
  update: Update,
  applications: ProofOnly<List<Application>>,
  earlier: ProofOnly<List<Update>>,
) -> SetAside? {
  from update

  proved require @follows(applications, earlier)

  claim succeeds == is_sound(trail, applications, earlier, update)
  claim if succeeds { @follows(applications, earlier + [update]) }
  claim if succeeds { is_notice_of(update, members(applications, earlier), result) }

  spec before = members(applications, earlier)
  prove identical((earlier + [update])[..earlier.size], earlier)
  prove identical(members(applications, earlier + [update]), members_after(before, update))
  if @today is some(previous) and update.on < previous {
    fail Problem.date_out_of_order(update.on, previous)
  }

  check_update_date(trail, update)
  @today = update.on
  if update.closure is some(closure) {
    if not trail.camps.has(closure.camp) { fail Problem.unknown_closure_camp(closure.camp) }
    check_closure(trail, closure.camp, closure.nights)
  }

  spec past = self
  if update.cancel is some(id) {
    if not @leave(id) { fail Problem.nothing_to_cancel(id) }
    proof lists_all_but(past, self, before, id)
  }

  if update.change is some(change) { @change_people(change, applications, earlier) }

  var notice: SetAside? = none
  if update.application is some(party) {
    if not @used_ids.add(party.id) { fail Problem.repeated_id(party.id) }
    for trip in party.trips { check_places(trail, party.id, trip) }
    notice = find_repeat(@entered_on, party.id, party.people)
    prove is_notice_of(update, before, notice)
    if notice is none {
      @enter(party.id, party.people)
      proof lists_one_more(past, self, before, party)
    }
  }

  prove @lists(members_after(before, update))
  proof keep_own_ids(before, update)
  prove every id: Text {
    @used_ids.has(id) == is_used(applications, earlier + [update], id)
  }

  notice
}

fn Roster.change_people(
  edit self,
  change: Change,
  applications: ProofOnly<List<Application>>,
  earlier: ProofOnly<List<Update>>,
) {
  from change

  spec parties = members(applications, earlier)

  proved require @lists(parties)

  claim succeeds == may_change(parties, change)
  claim if succeeds { @lists(parties.map(party => changed_party(change, party))) }

  if not @leave(change.id) { fail Problem.nothing_to_change(change.id) }
  spec without = self
  proof lists_all_but(old self, without, parties, change.id)
  if find_repeat(@entered_on, change.id, change.people) is some(repeat) {
    fail Problem.person_in_other_party(change.id, repeat.person, repeat.entered_on)
  }

  @enter(change.id, change.people)
  prove may_change(parties, change)
  proof lists_changed(without, self, parties, change)
}

// Returns false if the party isn't in.
fn Roster.leave(edit self, id: Str) -> Bool {
  claim result == (old @people).has(id)
  claim if result { @is_without(old self, id) }

  people = @people.swap_remove(id) else return false
  for at, person in people {
    invariant every key: Text {
      @entered_on.get(key)
        == if has_key(people[..at], key) { none } else { (old @entered_on).get(key) }
    }

    _ = @entered_on.swap_remove(person_key(person))
  }

  true
}

fn Roster.enter(edit self, id: Str, people: [Person]) {
  from id, people

  claim @is_with(old self, id, people)

  @people[id] = people
  record_people(edit @entered_on, id, people)
}

// The updates that have notices are sound, those notices are true, and the roster has got that far.
pub spec fn Roster.has_screened(
  self,
  trail: Trail,
  applications: [Application],
  updates: [Update],
  notices: [SetAside?],
) -> Bool {
  notices.size <= updates.size
    and @follows(applications, updates[..notices.size])
    and are_sound(trail, applications, updates[..notices.size])
    and every at, notice in notices {
      is_notice_of(updates[at], members(applications, updates[..at]), notice)
    }
}

pub spec fn Roster.follows(self, applications: [Application], updates: [Update]) -> Bool {
  @today == updates.last()?.on
    and @lists(members(applications, updates))
    and have_own_ids(members(applications, updates))
    and every id: Text { @used_ids.has(id) == is_used(applications, updates, id) }
}

// The roster has just these parties, and just their people.
spec fn Roster.lists(self, parties: [Application]) -> Bool {
  opaque
  (every party in parties {
    @people.get(party.id) == party.people
      and every person in party.people { @entered_on.get(person_key(person)) == party.id }
  })
    and (every id, _ in @people { has_id(parties, id) })
    and every key, id in @entered_on {
      any party in parties {
        party.id == id and any person in party.people { person_key(person) == key }
      }
    }
}

spec fn have_own_ids(parties: [Application]) -> Bool {
  opaque
  every a in parties {
    every b in parties { a.id != b.id or a == b }
  }
}

spec fn has_key(people: [Text], key: Text) -> Bool {
  any person in people { person_key(person) == key }
}

spec fn Roster.is_with(self, past: Roster, added: Str, people: [Person]) -> Bool {
  (every id: Text {
    @people.get(id) == if id == added { people } else { past.people.get(id) }
  })
    and every key: Text {
      @entered_on.get(key) == if has_key(people, key) { added } else { past.entered_on.get(key) }
    }
}

spec fn Roster.is_without(self, past: Roster, gone: Str) -> Bool {
  past.people.get(gone) is some(people)
    and (every id: Text {
      @people.get(id) == if id == gone { none } else { past.people.get(id) }
    })
    and every key: Text {
      @entered_on.get(key) == if has_key(people, key) { none } else { past.entered_on.get(key) }
    }
}

proof fn lists_one_more(past: Roster, now: Roster, parties: [Application], party: Application) {
  require past.lists(parties), now.is_with(past, party.id, party.people)
  require not has_id(parties, party.id), not is_repeat(party, parties)

  claim now.lists(parties + [party])
}

proof fn lists_all_but(past: Roster, now: Roster, parties: [Application], id: Str) {
  require past.lists(parties), now.is_without(past, id)

  claim now.lists(parties.filter(party => party.id != id))

  others = parties.filter(party => party.id != id)
  prove every party in parties { party.id == id or others.has(party) }
  prove every party in others { parties.has(party) and party.id != id }
  prove every party in others {
    now.people.get(party.id) == party.people
      and every person in party.people { now.entered_on.get(person_key(person)) == party.id }
  }

  prove every other, _ in now.people { has_id(others, other) }
  prove every key, other in now.entered_on { other != id and past.entered_on.get(key) == other }
}

proof fn lists_changed(without: Roster, now: Roster, parties: [Application], change: Change) {
  require without.lists(parties.filter(party => party.id != change.id))
  require now.is_with(without, change.id, change.people), may_change(parties, change)

  claim now.lists(parties.map(party => changed_party(change, party)))

  others = parties.filter(party => party.id != change.id)
  changed = parties.map(party => changed_party(change, party))
  prove every party in others { changed.has(party) }
  prove every party in changed {
    others.has(party) or party.id == change.id and party.people == change.people
  }

  prove any party in changed { party.id == change.id and party.people == change.people }
}

// Each person's key leads to one id.
pub proof fn members_are_apart(roster: Roster, applications: [Application], updates: [Update]) {
  require roster.follows(applications, updates)

  claim share_nobody(members(applications, updates))
}

proof fn keep_own_ids(before: [Application], update: Update) {
  require have_own_ids(before)
  require if update.application is some(party) { not has_id(before, party.id) }

  claim have_own_ids(members_after(before, update))
}
