// Follows who is in, with a permit or waiting, through the updates, and finds their mistakes.
//
// Winning and being revoked only move a party between the permits and the waiting list, so none of
// this depends on the lottery.
import time { Date }
import ./application { Application, check_places, person_key }
import ./dates { check_closure }
import ./entries { SetAside, find_repeat, record_people }
import ./problem { Problem }
import ./trail { Trail }
import ./update { Update }

data Roster {
  today: Date? = none,
  parties: Map<Text, read Application> = Map(),  // those that are in, by id
  entered_on: Map<Text, Str> = Map(),            // their ids, by the key of each person on them
  used_ids: Set<Text>,
}

// Returns an item for each update, which is a notice if it's an application that's set aside. Fails
// at the first update that has a mistake. `entered` are those of `applications` that were drawn.
pub fn screen_updates(
  trail: Trail,
  applications: [Application],
  entered: [Application],
  updates: [Update],
) -> List<SetAside?> {
  var roster = Roster { used_ids: Set.of(applications.map(party => party.id)) }
  for party in entered { roster.enter(party) }

  var notices = List<SetAside?>()
  for at, update in updates {
    notice = roster.record(trail, update) catch problem { fail Problem.in_update(at + 1, problem) }
    notices.push(notice)
  }

  notices
}

fn Roster.record(edit self, trail: Trail, update: Update) -> SetAside? {
  from update

  if @today is some(previous) and update.on < previous {
    fail Problem.date_out_of_order(update.on, previous)
  }

  if update.on > trail.season.last { fail Problem.date_after_season(update.on) }
  @today = update.on
  if update.closure is some(closure) {
    if not trail.camps.has(closure.camp) { fail Problem.unknown_closure_camp(closure.camp) }
    check_closure(trail, closure.camp, closure.nights)
  }

  if update.cancel is some(id) { @cancel(id) }
  if update.application is some(party) { @admit(trail, party) } else { none }
}

fn Roster.cancel(edit self, id: Str) {
  party = @parties.swap_remove(id) else fail Problem.nothing_to_cancel(id)
  for person in party.people { _ = @entered_on.swap_remove(person_key(person)) }
}

fn Roster.admit(edit self, trail: Trail, party: Application) -> SetAside? {
  from party

  if not @used_ids.add(party.id) { fail Problem.repeated_id(party.id) }
  for trip in party.trips { check_places(trail, party.id, trip) }
  notice = find_repeat(@entered_on, party)
  if notice is none { @enter(party) }
  notice
}

fn Roster.enter(edit self, party: Application) {
  from party

  @parties[party.id] = party
  record_people(edit @entered_on, party)
}
