// Keeps the permits and the waiting list after the draw, through one update at a time.
import json { Json }
import time { Date }
import ./allocation { Allocation, Outcome, choose_trip, release_trip, reserve_trip }
import ./application { Application }
import ./crews { CrewStay }
import ./entries { SetAside }
import ./ledger { Ledger }
import ./neighbors { Neighbors }
import ./openings { Freed, Openings, nights_held_by }
import ./restrictions { Restrictions }
import ./trail { Trail }
import ./turn { Turn }
import ./update { Effect, Update }

pub data AfterDraw is Json {
  updates: List<UpdateReport>,
  permits: List<Outcome>,  // those that are now held, in order of issue
  waiting: List<Text>,     // ids, in the order of their turns
}

pub data UpdateReport is Json {
  on: Date,
  revoked: List<Text>,   // ids, in the order that their permits were issued
  on_trail: List<Text>,  // the same
  set_aside: List<SetAside>,
  turns: List<Outcome>,  // of each party that won or has just joined the list, in order
}

type Office {
  trail: read Trail,
  crew_plans: [CrewStay],
  neighbors: Neighbors,
  parties: Map<Text, read Application>,  // by id
  booked: Ledger,
  restrictions: Restrictions,
  permits: List<Outcome>,
  waiting: List<read Application>,
}

// `parties` are in the order of the draw, and `notices` are from screening the updates.
pub fn apply_updates(
  trail: Trail,
  crew_plans: [CrewStay],
  parties: [Application],
  allocation: Allocation,
  updates: [Update],
  notices: [SetAside?],
) -> AfterDraw {
  var office = Office {
    trail,
    crew_plans,
    neighbors: Neighbors.new(trail),
    parties: Map(),
    booked: allocation.booked,
    restrictions: Restrictions.new(),
    permits: [],
    waiting: [],
  }

  for at, outcome in allocation.outcomes {
    office.parties[outcome.application] = parties[at]
    if outcome.permit is none {
      office.waiting.push(parties[at])
    } else {
      office.permits.push(outcome)
    }
  }

  var reports = List<UpdateReport>()
  for at, update in updates { reports.push(office.apply(update, notices[at])) }

  AfterDraw {
    updates: reports,
    permits: office.permits,
    waiting: office.waiting.map(party => party.id),
  }
}

fn Office.apply(edit self, update: Update, notice: SetAside?) -> UpdateReport {
  from update

  @restrictions.record(update)
  (revoked, on_trail) = (@holders(update, :revoked), @holders(update, :on_trail))
  freed = @withdraw_permits(update)

  var queue = revoked.map(id => @parties[id]), newcomers = Set.of(revoked)
  queue.extend(@waiting)
  queue.retain(party => party.id != update.cancel)
  if update.application is some(party) and notice is none {
    @parties[party.id] = party
    queue.push(party)
    newcomers.add(party.id)
  }

  UpdateReport {
    on: update.on,
    revoked,
    on_trail,
    set_aside: if notice is some(repeat) { [repeat] } else { [] },
    turns: @give_turns(queue, newcomers, freed),
  }
}

// The ids of the parties whose permits the update has this effect on, in order of issue.
fn Office.holders(self, update: Update, effect: Effect) -> List<Text> {
  @permits
    .filter(outcome => update.effect_on(outcome) == effect)
    .map(outcome => outcome.application)
}

// Returns the nights that were given up.
fn Office.withdraw_permits(edit self, update: Update) -> Set<Freed> {
  withdrawn = @permits.filter(outcome => update.effect_on(outcome) is :cancelled | :revoked)
  @permits.retain(outcome => update.effect_on(outcome) is :untouched | :on_trail)
  freed = nights_held_by(withdrawn, @trail, @booked)
  for outcome in withdrawn {
    if outcome.permit is some(permit) { release_trip(edit @booked, permit, outcome.party_size) }
  }

  freed
}

// Room only shrinks during the turns, so one round leaves nobody waiting who could be served.
fn Office.give_turns(
  edit self,
  queue: [read Application],
  newcomers: Set<Text>,
  freed: Set<Freed>,
) -> List<Outcome> {
  from queue

  @waiting.clear()
  var turns = List<Outcome>()
  var openings: Openings? = none  // They're found when they're needed, and again after a win.
  for party in queue {
    turn = Turn(@trail, @neighbors, @booked, @restrictions, party, @crew_plans, @permits)

    // A party that has lost before is only reported if it wins, so a hopeless turn can be skipped.
    is_new = newcomers.has(party.id)
    if not is_new {
      if openings is none { openings = Openings.new(turn, freed) }
      if openings is some(open) and not open.can_serve(turn) {
        @waiting.push(party)
        continue
      }
    }

    outcome = choose_trip(turn)
    if outcome.permit is some(permit) {
      reserve_trip(edit @booked, @trail, permit, party.party_size)
      @permits.push(outcome)
      openings = none
    } else {
      @waiting.push(party)
    }

    if outcome.permit is not none or is_new { turns.push(outcome) }
  }

  turns
}
