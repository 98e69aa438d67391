// The game's clock, which gives the open week its deadline, and acts when that has passed.
import server/http
import server/jobs
import server/saved_state { Tx }
import ./closing
import ./seeds
import ./state { Deadline, State, database }

pub fn add_job(edit router: http.Router<Text>) {
  router.background(() => {
    jobs.when_due(
      database,
      state => state.deadlines.times(it => it.closes),
      (state, tx, week) => on_deadline(edit state, tx, week),
    )
  })
}

// Starts the clock with a whole week from now. It counts as stopped as soon as an idle week's
// deadline has passed, even if the job hasn't run yet. So call this before making the player's
// move, after which the week would no longer look idle.
pub fn start_if_stopped(edit state: State, now: Moment) {
  week = state.region.week
  if state.deadlines.get(week) is some(due) and (now < due.closes_at or state.is_week_played()) {
    return
  }

  state.deadlines.put(week, Deadline { closes_at: now + state.schedule.week_length })
}

// Closes the week if anyone has played in it, and otherwise stops the clock.
fn on_deadline(edit state: State, tx: Tx, week: Int) {
  claim if (old state).has_play() {
    state.is_close_of(old state)
      and state.is_fair_award_of(old state)
      and state.region.week == (old state).region.week + 1
  } else {
    identical(state, State { ..old state, deadlines: state.deadlines })
      and state.deadlines.row(week) is none
  }

  due = state.deadlines.get(week) else panic("a row that's due is there")
  if tx.now < due.closes_at { panic("the job runs only when it's due") }
  state.deadlines.remove(week)
  if not state.is_week_played() { return }

  // An older release's data may have such a mill. It's removed as the server starts, and this job
  // is then tried again.
  if state.mills.all().keys().any(owner => tx.members.get(owner) is none) {
    panic("a leaver's mill is still open")
  }

  var rng = seeds.new_rng()
  closing.close_week(edit state, edit rng)
  closes_at = state.schedule.next_close(due.closes_at, tx.now)
  state.deadlines.insert(state.region.week, Deadline { closes_at })
}
