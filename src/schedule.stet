// How long a week lasts, which is set by `WEEK` and kept with the region.
import settings
import server/rules
import ./state { database }

pub data Schedule { week_length: Duration } where week_length >= 1s

// This is none if `WEEK` is missing or empty.
pub fn Schedule.from_settings() -> Schedule? {
  week_length = try settings.duration("WEEK")
  if not 1s <= week_length <= 8760h { fail settings.invalid("WEEK", "it must be from 1s to 8760h") }
  Schedule { week_length }
}

// The region follows this schedule until a start gives it another. An open week keeps its deadline.
pub fn keep(schedule: Schedule) {
  if database.state().schedule == schedule { return }
  database.change(rules.no_caller(), (state, tx) => {
    tx.allow_when_full()
    state.schedule = schedule
  })
}

// Weeks keep their rhythm, unless the server was down for so long that players would get less than
// half a week. They couldn't play then, so they get a whole one, and no weeks are made up.
pub fn Schedule.next_close(self, last: Moment, now: Moment) -> Moment {
  if now - last <= @week_length / 2 { last + @week_length } else { now + @week_length }
}
