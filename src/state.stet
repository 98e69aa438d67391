// The stored data. The rules that every change to it has to pass are in state_rules.stet.
part state_rules

import server/saved_state { Tx }
import server/store
import ./fiber { lengths }
import ./history { WeekSummary }
import ./mill { Mill }
import ./mill_name
import ./order { Order }
import ./production { Report }
import ./recipe
import ./region { Region }
import ./schedule { Schedule }
import ./tender
import ./trainer

pub const weeks_of_reports = 260

pub data MillIndexes { name: store.Index<Text> }

pub MillIndexes is store.Indexes<Text, Mill> {
  fn add_keys(edit self, _owner: Text, mill: Mill) {
    @name.add_unique(mill_name.index_key(mill.name))
  }
}

pub data Deadline { closes_at: Moment }
pub data DeadlineIndexes { closes: store.Due }

pub DeadlineIndexes is store.Indexes<Int, Deadline> {
  fn add_keys(edit self, _week: Int, deadline: Deadline) { @closes.add(deadline.closes_at) }
}

pub data Invitation { is_used: Bool = false }

pub type State {
  pub region: Region = Region {},
  pub mills: store.Table<Text, Mill, store.InMemory, MillIndexes> = store.Table(),  // by owner
  pub reports: store.Table<(Text, Int), Report> = store.Table(),  // by owner and week
  pub history: store.Table<Int, WeekSummary> = store.Table(),  // by week

  // From the last start that set `WEEK`.
  pub schedule: Schedule = Schedule { week_length: 168h },

  // While the clock runs, this has one row, for the week that's open.
  pub deadlines: store.Table<Int, Deadline, store.InMemory, DeadlineIndexes> = store.Table(),

  // The last week in which a mill bought or sampled, and then its owner left.
  pub leaver_spent_in: Int? = none,

  // Once this is set, each new mill needs an invitation.
  pub has_had_trainer: Bool = false,
  pub invitations: store.Table<[u8; 32], Invitation> = store.Table(),  // by the hash of its code
}

pub State is store.Tables

pub const database = saved_state.Database<State>.new()

pub fn State.mills_of(self, owners: [Text]) -> List<Mill> {
  claim result.size == owners.size
    and every i, owner in owners { identical(@mills.row(owner), some(result[i])) }

  var mills = List<Mill>()
  for owner in owners {
    mills.push(@mills.get(owner) else panic("each of those owners has a mill"))
  }

  mills
}

// A mill has a recipe or a bid, or one has bought or sampled in the open week, even if its owner
// has left.
pub fn State.is_week_played(self) -> Bool {
  claim result == @has_play()

  @leaver_spent_in == @region.week or @mills.all().values().any(mill => mill.has_played())
}

// The same for claims.
pub spec fn State.has_play(self) -> Bool {
  @leaver_spent_in == @region.week or any owner: Text {
    @mills.row(owner) is some(mill)
      and (mill.spent.bales > 0
        or mill.spent.samples > 0
        or mill.bids.size > 0
        or any held in mill.yard { held.order is not none })
  }
}

// All of the fiber in stock or in use that's this long or longer.
pub spec fn State.at_least(self, length: Int) -> Int {
  @region.at_least(length) + @mills.sum(mill => mill.at_least(length))
}

// Each mill of `before` has had its week, and the report that's saved is the one of that week.
pub spec fn State.is_close_of(self, before: State) -> Bool {
  every owner: Text {
    has_closed(
      before.mills.row(owner),
      @mills.row(owner),
      @reports.row((owner, before.region.week)),
      before.region.orders,
    )
  }
}

pub spec fn has_closed(before: Mill?, after: Mill?, saved: Report?, orders: [Order]) -> Bool {
  was = before else return after is none
  after is some(now)
    and saved is some(report)
    and production.is_week_of(report, orders, was, now)
    and tender.are_outcomes_of(report.bids, was)
}

// By the reports of the week that was open, no mill lost a bale to a lower bid, or out of turn.
pub spec fn State.is_fair_award_of(self, before: State) -> Bool {
  week = before.region.week
  every owner: Text {
    every rival: Text {
      if before.mills.row(owner) is some(one)
          and before.mills.row(rival) is some(other)
          and @reports.row((owner, week)) is some(mine)
          and @reports.row((rival, week)) is some(theirs) {
        tender.is_fair_to(one, mine.bids, other, theirs.bids)
      }
    }
  }
}

// Deletes a leaver's mill and reports. Its bales go to waste.
pub fn State.remove_mill(edit self, owner: Str) {
  // A new table won't compile until it's listed here.
  State {
    region: _,
    mills: _,
    reports: _,
    history: _,
    schedule: _,
    deadlines: _,
    leaver_spent_in: _,
    has_had_trainer: _,
    invitations: _,
  } = self

  mill = @mills.get(owner) else return
  @region.waste_kg += mill.stock_kg()
  if mill.has_spent() { @leaver_spent_in = @region.week }
  @mills.remove(owner)
  _ = @reports.remove_range(:under(owner))
}

pub State is saved_state.Stored {
  keeps_members = true

  fn rules(before: State, after: State, edit tx: Tx) {
    // A new table won't compile until it's listed here, as a reminder to give it rules.
    State {
      region: _,
      mills: _,
      reports: _,
      history: _,
      schedule: _,
      deadlines: _,
      leaver_spent_in: _,
      has_had_trainer: _,
      invitations: _,
    } = after

    rule_1_fiber_adds_up(before, after, edit tx)
    rule_4_orders_stand(before, after, edit tx)
    rule_4_pay_stands(before, after, edit tx)
    rule_5_bales_are_paid_for(before, after, edit tx)
    rule_6_mills_are_private(before, after, edit tx)
    rule_7_weeks_close_once(before, after, edit tx)
    rule_8_trainer_invites(before, after, edit tx)
    rule_9_invitations_open_one_mill(before, after, edit tx)
    rule_12_week_length_stands(before, after, edit tx)

    // Keep a `proved require` in this function. Without one, those in the calls above would have to
    // hold of any two states, and wouldn't be passed on to the routes and jobs.
    if not tx.skips_proof {
      proved require rule_2_fiber_never_lengthens(before, after)
    }
  }
}
