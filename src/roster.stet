// Follows who is in, with a permit or waiting, through the updates, and finds their mistakes.
//
// Winning and being revoked only move a party between the permits and the waiting list, so none of
// this depends on the lottery.
import time { Date }
import ./application { Application }
import ./problem { Problem }
import ./trail { Trail }
import ./update { Update }

data Roster {
  today: Date? = none,
  parties: Map<Text, read Application> = Map(),  // those that are in, by id
}

// Fails at the first update that has a mistake. `entered` are the parties in the draw.
pub fn screen_updates(trail: Trail, entered: [Application], updates: [Update]) {
  var roster = Roster {}
  for party in entered { roster.parties[party.id] = party }
  for at, update in updates {
    roster.record(trail, update) catch problem { fail Problem.in_update(at + 1, problem) }
  }
}

fn Roster.record(edit self, trail: Trail, update: Update) {
  if @today is some(previous) and update.on < previous {
    fail Problem.date_out_of_order(update.on, previous)
  }

  if update.on > trail.season.last { fail Problem.date_after_season(update.on) }
  @today = update.on
  _ = @parties.swap_remove(update.cancel) else fail Problem.nothing_to_cancel(update.cancel)
}
