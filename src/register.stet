// Keeps the permits that are held, in order of issue, so that an update only looks at those of its
// own party or camp.
part proofs/register

import ./allocation { Outcome }
import ./update { Change, Update }
import ./update_rules { changed_outcome, finds_on_trail, ids_of, takes_away }

// A permit's serial is its position in `issued`. A withdrawn permit leaves a gap there, and stays
// in the indexes, so nothing has to move.
pub type Register {
  issued: List<Outcome?> = [],
  by_party: Index = Map(),
  by_camp: Index = Map(),
  pub readonly held: ProofOnly<List<Outcome>> = proof_only([]),
}
  claim identical(@held, without_gaps(@issued))
  claim is_in_order(@by_party, @issued.size) and is_in_order(@by_camp, @issued.size)
  claim are_indexed(@issued, @by_party, @by_camp)

// Serials, by a party's id or a camp's name.
type Index = Map<Text, List<Size>>

pub fn Register.new(take permits: List<Outcome>) -> Register {
  claim identical(result.held, old permits)

  var register = Register {}
  for outcome in take permits { register.add(outcome) }

  register
}

pub fn Register.add(edit self, take outcome: Outcome) {
  claim identical(@held, old @held + [outcome])

  serial = @issued.size
  file_under(edit @by_party, outcome.application, serial)
  if outcome.permit is some(permit) {
    for day, stay in permit.stays {
      invariant is_in_order(@by_camp, serial + 1) and lists_all(@by_camp, old @by_camp)
      invariant every earlier in permit.stays[..day] { lists(@by_camp, earlier.camp, serial) }

      file_under(edit @by_camp, stay.camp, serial)
    }
  }

  @held = proof_only(@held + [outcome])
  @issued.push(outcome)
}

pub fn Register.permit_of(self, id: Str) -> read Outcome? {
  from self

  claim if result is some(outcome) { outcome.application == id and @held.has(outcome) }
  claim if result is none {
    every outcome in @held { outcome.application != id }
  }

  for serial in serials_under(@by_party, id) {
    if @issued[serial] is some(outcome) and outcome.application == id { return outcome }
  }

  none
}

// The ids of the parties that the update finds on the trail, in order of issue.
pub fn Register.on_trail(self, update: Update) -> List<Text> {
  claim identical(result, ids_of(@held.filter(outcome => finds_on_trail(update, outcome))))

  serials = @within_reach_of(update)
  proof picks_all(@issued, serials, outcome => finds_on_trail(update, outcome))
  var ids = List<Text>()
  for at, serial in serials {
    invariant identical(
      ids,
      ids_of(picked(@issued, serials[..at]).filter(outcome => finds_on_trail(update, outcome))),
    )

    prove identical(serials[..at + 1], serials[..at] + [serial])
    if @issued[serial] is some(outcome) and update.effect_on(outcome) is :on_trail {
      ids.push(outcome.application)
    }
  }

  ids
}

// Returns the permits that the update cancels or revokes, in order of issue.
pub fn Register.withdraw(edit self, update: Update) -> List<Outcome> {
  claim identical(result, (old @held).filter(outcome => takes_away(update, outcome)))
  claim identical(@held, (old @held).filter(outcome => not takes_away(update, outcome)))

  serials = @within_reach_of(update)
  proof picks_all(@issued, serials, outcome => takes_away(update, outcome))
  var withdrawn = List<Outcome>()
  for at, serial in serials {
    invariant identical(
      withdrawn,
      picked(old @issued, serials[..at]).filter(outcome => takes_away(update, outcome)),
    )
    invariant @issued.size == (old @issued).size and every other, slot in old @issued {
      identical(
        @issued[other],
        if is_among(serials[..at], other) { left_by(update, slot) } else { slot },
      )
    }

    prove identical(serials[..at + 1], serials[..at] + [serial])
    prove not is_among(serials[..at], serial)
    if @issued[serial] is some(outcome) and update.effect_on(outcome) is :cancelled | :revoked {
      withdrawn.push(outcome)
      @issued[serial] = none
    }
  }

  proof withdrawing_filters(old @issued, @issued, update)
  @held = proof_only(@held.filter(outcome => not takes_away(update, outcome)))
  withdrawn
}

pub fn Register.change(edit self, change: Change) {
  claim identical(@held, (old @held).map(outcome => changed_outcome(change, outcome)))

  serials = serials_under(@by_party, change.id)
  for at, serial in serials {
    invariant @issued.size == (old @issued).size and every other, slot in old @issued {
      identical(
        @issued[other],
        if is_among(serials[..at], other) { changed_by(change, slot) } else { slot },
      )
    }

    prove identical(serials[..at + 1], serials[..at] + [serial])
    if edit @issued[serial] is some(outcome) and outcome.application == change.id {
      (outcome.people, outcome.party_size) = (change.people, change.party_size)
    }
  }

  proof changing_maps(old @issued, @issued, change)
  @held = proof_only(@held.map(outcome => changed_outcome(change, outcome)))
}

pub fn Register.into_list(take self) -> List<Outcome> {
  claim identical(result, old @held)

  var permits = List<Outcome>()
  for at, slot in take @issued {
    invariant identical(permits, without_gaps((old @issued)[..at]))

    if take slot is some(outcome) { permits.push(outcome) }
  }

  permits
}

// The update leaves every other permit untouched.
fn Register.within_reach_of(self, update: Update) -> List<Size> {
  claim ascend_below(result, @issued.size)
  claim every serial, slot in @issued {
    if slot is some(outcome) and (takes_away(update, outcome) or finds_on_trail(update, outcome)) {
      is_among(result, serial)
    }
  }

  if update.cancel is some(id) { return serials_under(@by_party, id) }
  if update.closure is some(closure) { serials_under(@by_camp, closure.camp) } else { [] }
}

fn serials_under(index: Index, key: Str) -> [Size] {
  from index

  index.get(key) else []
}

// A trip may stay at one camp several times, and is listed there once.
fn file_under(edit index: Index, key: Str, serial: Size) {
  proved require is_in_order(index, serial + 1)

  claim is_in_order(index, serial + 1)
  claim lists(index, key, serial) and lists_all(index, old index)

  edit serials = index.get_or_insert(key, [])
  if serials.last() != serial { serials.push(serial) }
}

spec fn without_gaps(issued: [Outcome?]) -> List<Outcome> { issued.filter_map(slot => slot) }

spec fn is_in_order(index: Index, end: Int) -> Bool {
  every _, serials in index { ascend_below(serials, end) }
}

spec fn ascend_below(serials: [Size], end: Int) -> Bool {
  every j, later in serials {
    later < end and every i in 0..j { serials[i] < later }
  }
}

spec fn are_indexed(issued: [Outcome?], by_party: Index, by_camp: Index) -> Bool {
  every serial, slot in issued {
    if slot is some(outcome) {
      lists(by_party, outcome.application, serial)
        and if outcome.permit is some(permit) {
          every stay in permit.stays { lists(by_camp, stay.camp, serial) }
        }
    }
  }
}

spec fn lists(index: Index, key: Str, serial: Int) -> Bool {
  index.get(key) is some(serials) and is_among(serials, serial)
}

spec fn lists_all(index: Index, earlier: Index) -> Bool {
  every key: Text, serial: Int {
    if lists(earlier, key, serial) { lists(index, key, serial) }
  }
}

spec fn is_among(serials: [Size], serial: Int) -> Bool {
  any listed in serials { listed == serial }
}
