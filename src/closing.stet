// Closing a week for all of the mills in one change: the award, the rolls, and the next week.
import random { Rng }
import ./buying
import ./fiber { lengths }
import ./history { WeekSummary }
import ./market { Offer }
import ./production { Report }
import ./state { State, has_closed, weeks_of_reports }
import ./tender { Outcome }

pub fn close_week(edit state: State, edit rng: Rng) {
  claim state.mills.sum_change((old state).mills, mill => mill.stock_kg())
    == state.region.balance() - (old state).region.balance()
  claim state.region.sludge_kg >= (old state).region.sludge_kg
  claim state.region.waste_kg >= (old state).region.waste_kg
  claim every length in 0..lengths { state.at_least(length) <= (old state).at_least(length) }
  claim state.is_close_of(old state)
  claim state.is_fair_award_of(old state)
  claim state.region.week == (old state).region.week + 1
  claim keeps_reports(old state, state)
  claim if (old state).has_current_recipes() { state.has_current_recipes() }

  week = state.region.week
  tendered = state.region.market.tendered(week)
  owners = state.mills.all().keys()
  outcomes = award_to(state, owners, tendered)
  var reports = List<Report>()
  for done, owner in owners {
    invariant every length in 0..lengths { state.at_least(length) <= (old state).at_least(length) }
    invariant state.region.orders == (old state).region.orders
    invariant keeps_reports(old state, state)
    invariant every at in 0..done {
      state.reports.row((owners[at], week)) is some(saved) and saved.bids == outcomes[at]
    }

    invariant every other: Text {
      if owners[..done].has(other) {
        has_closed(
          (old state).mills.row(other),
          state.mills.row(other),
          state.reports.row((other, week)),
          state.region.orders,
        )
      } else {
        identical(state.mills.row(other), (old state).mills.row(other))
      }
    }

    var mill = state.mills.get(owner) else panic("that key was just listed")
    report = production.run_week(edit state.region, edit mill, outcomes[done])
    buying.forget_old_samples(state.region, edit mill)
    state.mills.put(owner, mill)
    state.reports.insert((owner, week), report)
    state.reports.remove((owner, week - weeks_of_reports))
    reports.push(report)
  }

  prove every owner: Text {
    if (old state).mills.row(owner) is not none { owners.has(owner) }
  }

  prove state.is_fair_award_of(old state)
  prove if (old state).has_current_recipes() {
    every owner: Text {
      if state.mills.row(owner) is some(now) {
        every held in now.yard { held.order is none }
      }
    }
  }

  mills_at_work = reports.count(report => not report.deliveries.is_empty())
  state.region.next_week(mills_at_work, edit rng)
  state.history.insert(week, WeekSummary(reports, tendered, state.region.market))
  state.history.remove(week - weeks_of_reports)
}

// The outcomes of each of those owners' bids.
fn award_to(state: State, owners: [Text], tendered: [Offer]) -> List<List<Outcome>> {
  claim result.size == owners.size and every i, owner in owners {
    state.mills.row(owner) is some(one) and tender.are_outcomes_of(result[i], one)
  }

  claim every i, owner in owners {
    every j, rival in owners {
      if state.mills.row(owner) is some(one) and state.mills.row(rival) is some(other) {
        tender.is_fair_to(one, result[i], other, result[j])
      }
    }
  }

  tender.award(tendered, state.mills_of(owners))
}

// No report changes, but for the new ones of the week that was open and those that have expired.
// The 260 is spelled out, so that a slip in `weeks_of_reports` can't change this too.
spec fn keeps_reports(before: State, after: State) -> Bool {
  every key: (Text, Int) {
    identical(after.reports.row(key), before.reports.row(key))
      or (key.1 == before.region.week and before.reports.row(key) is none)
      or (key.1 == before.region.week - 260 and after.reports.row(key) is none)
  }
}
