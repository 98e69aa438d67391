// The stored data, and the rules that every change to it has to pass.
import unicode
import server/saved_state { Tx }
import server/store
import ./fiber { lengths }
import ./history { WeekSummary }
import ./mill { Mill }
import ./order { Order }
import ./production { Report }
import ./recipe
import ./region { Region }
import ./tender
import ./trainer
import ./weeks { Schedule }

// A week closes for every mill in one change, which this keeps short.
pub const max_mills = 200

pub const weeks_of_reports = 260

// A town brings 40 bales of 500 kg, and 24 tonnes of paper in use.
const most_town_kg = 44_000

pub data MillIndexes { name: store.Index<Text> }

pub MillIndexes is store.Indexes<Text, Mill> {
  fn add_keys(edit self, _owner: Text, mill: Mill) { @name.add_unique(unicode.name_key(mill.name)) }
}

pub data Deadline { closes_at: Moment }
pub data DeadlineIndexes { closes: store.Due }

pub DeadlineIndexes is store.Indexes<Int, Deadline> {
  fn add_keys(edit self, _week: Int, deadline: Deadline) { @closes.add(deadline.closes_at) }
}

pub data Invitation { is_used: Bool = false }

pub type State {
  pub region: Region = Region {},
  pub mills: store.Table<Text, Mill, store.InMemory, MillIndexes> = store.Table(),  // by owner
  pub reports: store.Table<(Text, Int), Report> = store.Table(),  // by owner and week
  pub history: store.Table<Int, WeekSummary> = store.Table(),  // by week

  // From the last start that set `WEEK`.
  pub schedule: Schedule = Schedule { week_length: 168h },

  // While the clock runs, this has one row, for the week that's open.
  pub deadlines: store.Table<Int, Deadline, store.InMemory, DeadlineIndexes> = store.Table(),

  // The last week in which a mill bought or sampled, and then its owner left.
  pub leaver_spent_in: Int? = none,

  // Once this is set, each new mill needs an invitation.
  pub has_had_trainer: Bool = false,
  pub invitations: store.Table<[u8; 32], Invitation> = store.Table(),  // by the hash of its code
}

pub State is store.Tables

pub const database = saved_state.Database<State>.new()

// A mill has a recipe or a bid, or one has bought or sampled in the open week, even if its owner
// has left.
pub fn State.is_week_played(self) -> Bool {
  claim result == @has_play()

  @leaver_spent_in == @region.week or @mills.all().values().any(mill => mill.has_played())
}

// The same for claims.
pub spec fn State.has_play(self) -> Bool {
  @leaver_spent_in == @region.week or any owner: Text {
    @mills.row(owner) is some(mill)
      and (mill.spent.bales > 0
        or mill.spent.samples > 0
        or mill.bids.size > 0
        or any held in mill.yard { held.order is not none })
  }
}

// All of the fiber in stock or in use that's this long or longer.
pub spec fn State.at_least(self, length: Int) -> Int {
  @region.at_least(length) + @mills.sum(mill => mill.at_least(length))
}

// Every bale that's set aside is for one of this week's orders, so the close will reach it.
pub spec fn State.has_current_recipes(self) -> Bool {
  every owner: Text {
    if @mills.row(owner) is some(mill) { recipe.are_for(mill.yard, @region.orders) }
  }
}

pub proof fn new_state_has_current_recipes() { claim State {}.has_current_recipes() }

// Every bid is on a lot that's on tender, so the close will award it.
pub spec fn State.has_current_bids(self) -> Bool {
  every owner: Text {
    if @mills.row(owner) is some(mill) {
      every bid in mill.bids { @region.market.has_tender(bid.lot, @region.week) }
    }
  }
}

pub proof fn new_state_has_current_bids() { claim State {}.has_current_bids() }

// Each mill of `before` has had its week, and the report that's saved is the one of that week.
pub spec fn State.is_close_of(self, before: State) -> Bool {
  every owner: Text {
    has_closed(
      before.mills.row(owner),
      @mills.row(owner),
      @reports.row((owner, before.region.week)),
      before.region.orders,
    )
  }
}

pub spec fn has_closed(before: Mill?, after: Mill?, saved: Report?, orders: [Order]) -> Bool {
  was = before else return after is none
  after is some(now)
    and saved is some(report)
    and production.is_week_of(report, orders, was, now)
    and tender.are_outcomes_of(report.bids, was)
}

// By the reports of the week that was open, no mill lost a bale to a lower bid, or out of turn.
pub spec fn State.is_fair_award_of(self, before: State) -> Bool {
  week = before.region.week
  every owner: Text {
    every rival: Text {
      if before.mills.row(owner) is some(one)
          and before.mills.row(rival) is some(other)
          and @reports.row((owner, week)) is some(mine)
          and @reports.row((rival, week)) is some(theirs) {
        tender.is_fair_to(one, mine.bids, other, theirs.bids)
      }
    }
  }
}

fn has_room_for_bids(mill: Mill) -> Bool {
  bales = mill.bids.sum(bid => Int(bid.bales))
  bales <= 28 and mill.yard.size + bales <= 80
}

// Closes a leaver's mill, whose bales go to waste. The change has to be made as that member.
pub fn State.remove_member(edit self, edit tx: Tx, _member_id: Str) {
  // A new table won't compile until it's listed here.
  State {
    region: _,
    mills: _,
    reports: _,
    history: _,
    schedule: _,
    deadlines: _,
    leaver_spent_in: _,
    has_had_trainer: _,
    invitations: _,
  } = self

  mill = @mills.get(tx.user_id) else return
  @region.waste_kg += mill.stock_kg()
  if mill.has_spent() { @leaver_spent_in = @region.week }
  @mills.remove(tx.user_id)
  _ = @reports.remove_range(:under(tx.user_id))
}

pub State is saved_state.Stored {
  keeps_members = true

  fn rules(before: State, after: State, edit tx: Tx) {
    // A new table won't compile until it's listed here.
    State {
      region,
      mills,
      reports,
      history: _,
      schedule,
      deadlines,
      leaver_spent_in: _,
      has_had_trainer,
      invitations,
    } = after

    is_closing = region.week != before.region.week
    is_due = before.deadlines.get(before.region.week) is some(due) and due.closes_at <= tx.now
    tx.guard_rule("a week never closes early", not is_closing or is_due)

    was_played = not is_closing or before.is_week_played()
    kept_was_played = tx.keeps_rule("a week in which nobody played never closes", was_played)
    proved require kept_was_played

    in_turn = not is_closing or region.week - 1 == before.region.week
    kept_in_turn = tx.keeps_rule("weeks close one at a time", in_turn)
    proved require kept_in_turn

    deadline_stands = if is_closing {
      deadlines.has(region.week)
    } else {
      deadlines.all_old_rows(
        before.deadlines,
        due => due.closes_at <= tx.now and not before.is_week_played(),
      )
    }

    kept_deadline_stands = tx.keeps_rule(
      "each week gets a deadline, which stands unless it passes idle",
      deadline_stands,
    )
    proved require kept_deadline_stands

    length_stands = schedule == before.schedule or (tx.user_id == "" and not is_closing)
    kept_length_stands =
      tx.keeps_rule("no player and no close changes a week's length", length_stands)
    proved require kept_length_stands

    trainer_invites = invitations.all_changes(before.invitations, (_, old_row, _) => {
      old_row is not none or tx.role >= trainer.role
    })

    kept_trainer_invites = tx.keeps_rule("only the trainer invites", trainer_invites)
    proved require kept_trainer_invites

    stays_private = has_had_trainer or not before.has_had_trainer
    kept_stays_private =
      tx.keeps_rule("a region that has had a trainer never opens to all", stays_private)
    proved require kept_stays_private

    invitations_last = invitations.all_changes(before.invitations, (_, old_row, new_row) => {
      new_row is some(now) and (now.is_used or old_row?.is_used != true)
    })

    kept_invitations_last =
      tx.keeps_rule("an invitation is kept, and once used stays used", invitations_last)
    proved require kept_invitations_last

    // Only the caller's mill can be new, so a change opens one at most.
    opens_own_mill = mills.all_changes(
      before.mills,
      (owner, old_mill, _) => old_mill is not none or owner == tx.user_id,
    )
    needs_invitation =
      before.has_had_trainer and mills.has(tx.user_id) and not before.mills.has(tx.user_id)
    newly_used =
      invitations.total_change(before.invitations, row => if row.is_used { 1 } else { 0 })
    mills_are_invited = opens_own_mill and newly_used == if needs_invitation { 1 } else { 0 }
    kept_mills_are_invited = tx.keeps_rule(
      "each new mill uses one invitation, and nothing else uses any",
      mills_are_invited,
    )
    proved require kept_mills_are_invited

    only_own_mill =
      is_closing or mills.all_changes(before.mills, (owner, _, _) => owner == tx.user_id)
    kept_only_own_mill = tx.keeps_rule("a player can change only their own mill", only_own_mill)
    proved require kept_only_own_mill

    all_reported =
      not is_closing or mills.all().keys().all(owner => reports.has((owner, before.region.week)))
    kept_all_reported = tx.keeps_rule("a week closes for every mill", all_reported)
    proved require kept_all_reported

    orders_stand =
      is_closing or before.region.orders.is_empty() or region.orders == before.region.orders
    kept_orders_stand = tx.keeps_rule("orders stand until their week closes", orders_stand)
    proved require kept_orders_stand

    promised = before.region.next_orders
    next_orders_stand = promised.is_empty()
      or before.region.orders.is_empty()
      or promised == if is_closing { region.orders } else { region.next_orders }
    kept_next_orders_stand =
      tx.keeps_rule("the next orders become next week's, unchanged", next_orders_stand)
    proved require kept_next_orders_stand

    reports_stand = reports.all_changes(before.reports, (key, old_report, new_report) => {
      new_report is none or (old_report is none and is_closing and key.1 == before.region.week)
    })

    kept_reports_stand =
      tx.keeps_rule("a report is written as its week closes, and never edited", reports_stand)
    proved require kept_reports_stand

    reports_last = reports.all_changes(before.reports, ((owner, week), _, new_report) => {
      has_expired = is_closing and week <= before.region.week - weeks_of_reports
      has_left = owner == tx.user_id and not mills.has(owner)
      new_report is not none or has_expired or has_left
    })

    kept_reports_last =
      tx.keeps_rule("a report is kept until it expires or its owner leaves", reports_last)
    proved require kept_reports_last

    bills_stand = is_closing or mills.all_changes(before.mills, (_, old_mill, new_mill) => {
      was = old_mill else return true
      now = new_mill else return true
      now.spent.samples >= was.spent.samples
        and now.hauled >= was.hauled
        and (now.spent.bales == was.spent.bales or now.yard.size > was.yard.size)
    })

    kept_bills_stand =
      tx.keeps_rule("a mill's bills and hauling stand until the close", bills_stand)
    proved require kept_bills_stand

    bids_fit = mills.all_changes(before.mills, (_, old_mill, new_mill) => {
      now = new_mill else return true
      has_room_for_bids(now) or (old_mill is some(was) and not has_room_for_bids(was))
    })

    kept_bids_fit = tx.keeps_rule("a mill has room for all that it bids for", bids_fit)
    proved require kept_bids_fit

    profit_is_earned = mills.all_changes(before.mills, (owner, old_mill, new_mill) => {
      earned = if is_closing {
        reports.get((owner, before.region.week))?.profit() else 0
      } else {
        0
      }

      if new_mill is some(mill) { mill.profit == (old_mill?.profit else 0) + earned } else { true }
    })

    kept_profit_is_earned =
      tx.keeps_rule("profit changes only by what a closing week reports", profit_is_earned)
    proved require kept_profit_is_earned

    tx.guard_rule(
      "a lot is listed once, and never changes or gets dearer",
      region.market.honors(before.region.market),
    )

    fiber_adds_up = mills.total_change(before.mills, mill => mill.stock_kg())
      == i128(region.kg_at_mills()) - i128(before.region.kg_at_mills())
    kept_fiber_adds_up = tx.keeps_rule("no fiber appears or vanishes", fiber_adds_up)
    proved require kept_fiber_adds_up

    // The balance alone would let any of its terms cover for another, so each has its own rule.
    losses_are_final =
      region.sludge_kg >= before.region.sludge_kg and region.waste_kg >= before.region.waste_kg
    kept_losses_are_final = tx.keeps_rule("sludge and waste never come back", losses_are_final)
    proved require kept_losses_are_final

    new_pulp_kg = i128(region.pulp_kg) - i128(before.region.pulp_kg)
    pulp_is_bought = new_pulp_kg == 0
      or (not is_closing
        and 0 < new_pulp_kg == mills.total_change(before.mills, mill => mill.pulp_kg()))
    kept_pulp_is_bought = tx.keeps_rule("fresh pulp enters only as bales in a yard", pulp_is_bought)
    proved require kept_pulp_is_bought

    new_opening_kg = i128(region.opening_kg) - i128(before.region.opening_kg)
    opening_is_a_town = if region.towns == before.region.towns {
      new_opening_kg == 0
    } else {
      region.towns - 1 == before.region.towns
        and before.mills.size() < mills.size()
        and region.towns <= mills.size()
        and 0 <= new_opening_kg <= most_town_kg
    }

    kept_opening_is_a_town =
      tx.keeps_rule("other fiber enters only with a new mill's town", opening_is_a_town)
    proved require kept_opening_is_a_town

    // The rest are only proved, so they cost nothing as the server runs.
    if not tx.skips_proof {
      // For each length, the fiber that's that long or longer grows only by what enters the region.
      proved require every length in 0..lengths {
        after.at_least(length) - before.at_least(length) <= new_pulp_kg + new_opening_kg
      }

      // Whoever first plays in a week leaves it with a deadline, and one that's still to come.
      proved require if not is_closing and after.has_play() and not before.has_play() {
        deadlines.row(region.week) is some(due) and tx.now < due.closes_at
      }

      proved require if before.has_current_recipes() { after.has_current_recipes() }
      proved require if before.has_current_bids() { after.has_current_bids() }
      proved require if before.region.has_valid_next_orders() { region.has_valid_next_orders() }
    }
  }
}
