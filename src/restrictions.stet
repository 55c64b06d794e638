// What the updates so far have ruled out, whatever room is left.
import time { Date }
import ./update { Update }

pub type Restrictions {
  today: Date?,  // none during the draw
}

pub fn Restrictions.new() -> Restrictions { Restrictions { today: none } }

pub fn Restrictions.record(edit self, update: Update) { @today = update.on }

pub fn Restrictions.is_too_late(self, night: Date) -> Bool {
  @today is some(today) and night <= today
}
