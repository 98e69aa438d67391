// The game's clock, which closes each week for all of the mills in one change.
import random { Rng }
import server/http
import server/jobs
import server/saved_state { Tx }
import ./buying
import ./fiber { lengths }
import ./history { WeekSummary }
import ./market { Offer }
import ./mill { Mill }
import ./production { Report }
import ./seeds
import ./state { Deadline, State, database, has_closed, weeks_of_reports }
import ./tender { Outcome }

pub fn add_clock(edit router: http.Router<Text>) {
  router.background(() => {
    jobs.when_due(
      database,
      state => state.deadlines.times(it => it.closes),
      (state, tx, week) => on_deadline(edit state, tx, week),
    )
  })
}

// If the clock is stopped, starts it with a whole week from now. It counts as stopped as soon as an
// idle week's deadline has passed, even if the job hasn't run yet. So call this before making the
// player's move, after which the week would no longer look idle.
pub fn start_clock(edit state: State, now: Moment) {
  week = state.region.week
  if state.deadlines.get(week) is some(due) and (now < due.closes_at or state.is_week_played()) {
    return
  }

  state.deadlines.put(week, Deadline { closes_at: now + state.schedule.week_length })
}

// Closes the week if anyone has played in it, and otherwise stops the clock.
fn on_deadline(edit state: State, tx: Tx, week: Int) {
  claim if (old state).has_play() {
    state.is_close_of(old state)
      and state.is_fair_award_of(old state)
      and state.region.week == (old state).region.week + 1
  } else {
    identical(state, State { ..old state, deadlines: state.deadlines })
      and state.deadlines.row(week) is none
  }

  due = state.deadlines.get(week) else panic("a row that's due is there")
  if tx.now < due.closes_at { panic("the job runs only when it's due") }
  state.deadlines.remove(week)
  if not state.is_week_played() { return }

  // An older release's data may have such a mill. It's removed as the server starts, and this job
  // is then tried again.
  if state.mills.all().keys().any(owner => tx.members.get(owner) is none) {
    panic("a leaver's mill is still open")
  }

  var rng = seeds.new_rng()
  close_week(edit state, edit rng)
  closes_at = state.schedule.next_close(due.closes_at, tx.now)
  state.deadlines.insert(state.region.week, Deadline { closes_at })
}

pub fn close_week(edit state: State, edit rng: Rng) {
  claim state.mills.sum_change((old state).mills, mill => mill.stock_kg())
    == state.region.balance() - (old state).region.balance()
  claim state.region.sludge_kg >= (old state).region.sludge_kg
  claim state.region.waste_kg >= (old state).region.waste_kg
  claim every length in 0..lengths { state.at_least(length) <= (old state).at_least(length) }
  claim state.is_close_of(old state)
  claim state.is_fair_award_of(old state)
  claim state.region.week == (old state).region.week + 1
  claim keeps_reports(old state, state)
  claim if (old state).has_current_recipes() { state.has_current_recipes() }

  week = state.region.week
  tendered = state.region.market.tendered(week)
  owners = state.mills.all().keys()
  outcomes = award_to(state, owners, tendered)
  var reports = List<Report>()
  for done, owner in owners {
    invariant every length in 0..lengths { state.at_least(length) <= (old state).at_least(length) }
    invariant state.region.orders == (old state).region.orders
    invariant keeps_reports(old state, state)
    invariant every at in 0..done {
      state.reports.row((owners[at], week)) is some(saved) and saved.bids == outcomes[at]
    }

    invariant every other: Text {
      if owners[..done].has(other) {
        has_closed(
          (old state).mills.row(other),
          state.mills.row(other),
          state.reports.row((other, week)),
          state.region.orders,
        )
      } else {
        identical(state.mills.row(other), (old state).mills.row(other))
      }
    }

    var mill = state.mills.get(owner) else panic("that key was just listed")
    report = production.run_week(edit state.region, edit mill, outcomes[done])
    buying.forget_old_samples(state.region, edit mill)
    state.mills.put(owner, mill)
    state.reports.insert((owner, week), report)
    state.reports.remove((owner, week - weeks_of_reports))
    reports.push(report)
  }

  prove every owner: Text {
    if (old state).mills.row(owner) is not none { owners.has(owner) }
  }

  prove state.is_fair_award_of(old state)
  prove if (old state).has_current_recipes() {
    every owner: Text {
      if state.mills.row(owner) is some(now) {
        every held in now.yard { held.order is none }
      }
    }
  }

  mills_at_work = reports.count(report => not report.deliveries.is_empty())
  state.region.next_week(mills_at_work, edit rng)
  state.history.insert(week, WeekSummary(reports, tendered, state.region.market))
  state.history.remove(week - weeks_of_reports)
}

// The outcomes of each of those owners' bids.
fn award_to(state: State, owners: [Text], tendered: [Offer]) -> List<List<Outcome>> {
  claim result.size == owners.size and every i, owner in owners {
    state.mills.row(owner) is some(one) and tender.are_outcomes_of(result[i], one)
  }

  claim every i, owner in owners {
    every j, rival in owners {
      if state.mills.row(owner) is some(one) and state.mills.row(rival) is some(other) {
        tender.is_fair_to(one, result[i], other, result[j])
      }
    }
  }

  var mills = List<Mill>()
  for done, owner in owners {
    invariant mills.size == done
      and every i in 0..done { identical(state.mills.row(owners[i]), some(mills[i])) }

    mills.push(state.mills.get(owner) else panic("that key was just listed"))
  }

  tender.award(tendered, mills)
}

// No report changes, but for the new ones of the week that was open and those that have expired.
spec fn keeps_reports(before: State, after: State) -> Bool {
  every key: (Text, Int) {
    identical(after.reports.row(key), before.reports.row(key))
      or (key.1 == before.region.week and before.reports.row(key) is none)
      or (key.1 == before.region.week - 260 and after.reports.row(key) is none)
  }
}
