// What the updates so far have ruled out, whatever room is left.
import time { Date }
import ./trail { Nights }
import ./update { Update }

pub type Restrictions {
  today: Date?,                       // none during the draw
  closures: Map<Text, List<Nights>>,  // by camp
}

pub fn Restrictions.new() -> Restrictions { Restrictions { today: none, closures: Map() } }

pub fn Restrictions.record(edit self, update: Update) {
  @today = update.on
  if update.closure is some(closure) {
    @closures.get_or_insert(closure.camp, []).push(closure.nights)
  }
}

pub fn Restrictions.is_too_late(self, night: Date) -> Bool {
  @today is some(today) and night <= today
}

pub fn Restrictions.is_closed(self, camp: Str, night: Date) -> Bool {
  @closures.get(camp) is some(closures) and closures.any(closure => closure.has(night))
}
