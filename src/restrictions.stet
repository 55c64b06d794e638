// What the updates so far have ruled out, whatever room is left.
import time { Date }
import ./trail { Nights }
import ./update { Update }
import ./update_rules { is_closed_by, is_past }

pub type Restrictions {
  today: Date?,                       // none during the draw
  closures: Map<Text, List<Nights>>,  // by camp
  pub readonly updates: ProofOnly<List<Update>>,
}
  claim @today == @updates.last()?.on
  claim every camp: Text, night: Date {
    is_closed_by(@updates, camp, night) == is_listed(@closures, camp, night)
  }

pub fn Restrictions.new() -> Restrictions {
  claim result.updates.is_empty()

  Restrictions { today: none, closures: Map(), updates: proof_only([]) }
}

pub fn Restrictions.record(edit self, update: Update) {
  claim identical(@updates, old @updates + [update])

  @today = update.on
  if update.closure is some(closure) {
    @closures.get_or_insert(closure.camp, []).push(closure.nights)
  }

  @updates = proof_only(@updates + [update])
}

pub fn Restrictions.is_too_late(self, night: Date) -> Bool {
  claim result == is_past(@updates, night)

  @today is some(today) and night <= today
}

pub fn Restrictions.is_closed(self, camp: Str, night: Date) -> Bool {
  claim result == is_closed_by(@updates, camp, night)

  @closures.get(camp) is some(closures) and closures.any(closure => closure.has(night))
}

spec fn is_listed(closures: Map<Text, List<Nights>>, camp: Str, night: Date) -> Bool {
  closures.get(camp) is some(runs) and any nights in runs { nights.first <= night <= nights.last }
}
