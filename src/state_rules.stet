// What every change to the stored data has to pass, under the numbers of the rules in NOTES.md.
// Each rule's comment also names the claims and checks that guard it elsewhere.
//
// - A `keeps_rule` is proved of every route and job, and checked again before each change is saved.
// - A `guard_rule` is only checked.
// - What's inside `if not tx.skips_proof` is only proved, so it costs nothing as the server runs.
part of state

fn is_closing(before: State, after: State) -> Bool { after.region.week != before.region.week }

// Rule 1: no fiber appears or vanishes. Its proof rests on the claims about `Region.balance`, which
// each step that moves fiber has.
fn rule_1_fiber_adds_up(before: State, after: State, edit tx: Tx) {
  State { region, mills, .. } = after

  fiber_adds_up = mills.total_change(before.mills, mill => mill.stock_kg())
    == i128(region.kg_at_mills()) - i128(before.region.kg_at_mills())
  kept_fiber_adds_up = tx.keeps_rule("no fiber appears or vanishes", fiber_adds_up)
  proved require kept_fiber_adds_up

  // The balance alone would let any of its terms cover for another, so each has its own rule.
  losses_are_final =
    region.sludge_kg >= before.region.sludge_kg and region.waste_kg >= before.region.waste_kg
  kept_losses_are_final = tx.keeps_rule("sludge and waste never come back", losses_are_final)
  proved require kept_losses_are_final

  new_pulp_kg = i128(region.pulp_kg) - i128(before.region.pulp_kg)
  pulp_is_bought = new_pulp_kg == 0
    or (not is_closing(before, after)
      and 0 < new_pulp_kg == mills.total_change(before.mills, mill => mill.pulp_kg()))
  kept_pulp_is_bought = tx.keeps_rule("fresh pulp enters only as bales in a yard", pulp_is_bought)
  proved require kept_pulp_is_bought

  new_opening_kg = i128(region.opening_kg) - i128(before.region.opening_kg)
  opening_is_a_town = if region.towns == before.region.towns {
    new_opening_kg == 0
  } else {
    region.towns - 1 == before.region.towns
      and before.mills.size() < mills.size()
      and region.towns <= mills.size()
      and 0 <= new_opening_kg <= most_town_kg
  }

  kept_opening_is_a_town =
    tx.keeps_rule("other fiber enters only with a new mill's town", opening_is_a_town)
  proved require kept_opening_is_a_town
}

// A town brings 40 bales of 500 kg, and 24 tonnes of paper in use.
const most_town_kg = 44_000

// Rule 2: recycling never lengthens fiber. For each length, the fiber that's that long or longer
// grows only by what enters the region. `roll.make` and `recycling.recycle` claim more of each
// step.
spec fn rule_2_fiber_never_lengthens(before: State, after: State) -> Bool {
  new_pulp_kg = after.region.pulp_kg - before.region.pulp_kg
  new_opening_kg = after.region.opening_kg - before.region.opening_kg
  every length in 0..lengths {
    after.at_least(length) - before.at_least(length) <= new_pulp_kg + new_opening_kg
  }
}

// Rule 3: a roll comes from its bales. That's claimed by `recipe.set`, `recipe.cancel`, `roll.make`
// and `production.run_week`, and has no rule here.

// Rule 4: a roll is paid for if it meets every limit. `production.run_week` claims that of the
// close. These two keep the limits as they were shown, and the pay as it was reported.
fn rule_4_orders_stand(before: State, after: State, edit tx: Tx) {
  region = after.region
  closes = is_closing(before, after)

  orders_stand = closes or before.region.orders.is_empty() or region.orders == before.region.orders
  kept_orders_stand = tx.keeps_rule("orders stand until their week closes", orders_stand)
  proved require kept_orders_stand

  promised = before.region.next_orders
  next_orders_stand = promised.is_empty()
    or before.region.orders.is_empty()
    or promised == if closes { region.orders } else { region.next_orders }
  kept_next_orders_stand =
    tx.keeps_rule("the next orders become next week's, unchanged", next_orders_stand)
  proved require kept_next_orders_stand

  if not tx.skips_proof {
    proved require if before.has_current_recipes() { after.has_current_recipes() }
    proved require if before.region.has_valid_next_orders() { region.has_valid_next_orders() }
  }
}

// Every bale that's set aside is for one of this week's orders, so the close will reach it.
pub spec fn State.has_current_recipes(self) -> Bool {
  every owner: Text {
    if @mills.row(owner) is some(mill) { recipe.are_for(mill.yard, @region.orders) }
  }
}

pub proof fn new_state_has_current_recipes() { claim State {}.has_current_recipes() }

fn rule_4_pay_stands(before: State, after: State, edit tx: Tx) {
  State { mills, reports, .. } = after
  closes = is_closing(before, after)

  reports_stand = reports.all_changes(before.reports, (key, old_report, new_report) => {
    new_report is none or (old_report is none and closes and key.1 == before.region.week)
  })

  kept_reports_stand =
    tx.keeps_rule("a report is written as its week closes, and never edited", reports_stand)
  proved require kept_reports_stand

  reports_last = reports.all_changes(before.reports, ((owner, week), _, new_report) => {
    has_expired = closes and week <= before.region.week - weeks_of_reports
    has_left = owner == tx.user_id and not mills.has(owner)
    new_report is not none or has_expired or has_left
  })

  kept_reports_last =
    tx.keeps_rule("a report is kept until it expires or its owner leaves", reports_last)
  proved require kept_reports_last

  profit_is_earned = mills.all_changes(before.mills, (owner, old_mill, new_mill) => {
    earned = if closes { reports.get((owner, before.region.week))?.profit() else 0 } else { 0 }
    if new_mill is some(mill) { mill.profit == (old_mill?.profit else 0) + earned } else { true }
  })

  kept_profit_is_earned =
    tx.keeps_rule("profit changes only by what a closing week reports", profit_is_earned)
  proved require kept_profit_is_earned
}

// Rule 5: a mill gets the bales that it pays for. `buying.buy` claims that of a purchase, and
// `bidding.set`, `tender.collect` and `production.run_week` of a bid.
fn rule_5_bales_are_paid_for(before: State, after: State, edit tx: Tx) {
  State { region, mills, .. } = after
  closes = is_closing(before, after)

  tx.guard_rule(
    "a lot is listed once, and never changes or gets dearer",
    region.market.honors(before.region.market),
  )

  bills_stand = closes or mills.all_changes(before.mills, (_, old_mill, new_mill) => {
    was = old_mill else return true
    now = new_mill else return true
    now.spent.samples >= was.spent.samples
      and now.hauled >= was.hauled
      and (now.spent.bales == was.spent.bales or now.yard.size > was.yard.size)
  })

  kept_bills_stand = tx.keeps_rule("a mill's bills and hauling stand until the close", bills_stand)
  proved require kept_bills_stand

  bids_fit = mills.all_changes(before.mills, (_, old_mill, new_mill) => {
    now = new_mill else return true
    has_room_for_bids(now) or (old_mill is some(was) and not has_room_for_bids(was))
  })

  kept_bids_fit = tx.keeps_rule("a mill has room for all that it bids for", bids_fit)
  proved require kept_bids_fit

  if not tx.skips_proof {
    proved require if before.has_current_bids() { after.has_current_bids() }
  }
}

// The limits are spelled out, so that a slip in one of the mill's constants can't change this too.
fn has_room_for_bids(mill: Mill) -> Bool {
  bales = mill.bids.sum(bid => Int(bid.bales))
  bales <= 28 and mill.yard.size + bales <= 80
}

// Every bid is on a lot that's on tender, so the close will award it.
pub spec fn State.has_current_bids(self) -> Bool {
  every owner: Text {
    if @mills.row(owner) is some(mill) {
      every bid in mill.bids { @region.market.has_tender(bid.lot, @region.week) }
    }
  }
}

pub proof fn new_state_has_current_bids() { claim State {}.has_current_bids() }

// Rule 6: rivals can't change a mill, or see its secrets. privacy.stet proves what they can't see.
fn rule_6_mills_are_private(before: State, after: State, edit tx: Tx) {
  only_own_mill = is_closing(before, after)
    or after.mills.all_changes(before.mills, (owner, _, _) => owner == tx.user_id)
  kept_only_own_mill = tx.keeps_rule("a player can change only their own mill", only_own_mill)
  proved require kept_only_own_mill
}

// Rule 7: a week closes once, if anyone played. `clock.on_deadline` claims that a played one does.
fn rule_7_weeks_close_once(before: State, after: State, edit tx: Tx) {
  State { region, mills, reports, deadlines, .. } = after
  closes = is_closing(before, after)

  is_due = before.deadlines.get(before.region.week) is some(due) and due.closes_at <= tx.now
  tx.guard_rule("a week never closes early", not closes or is_due)

  was_played = not closes or before.is_week_played()
  kept_was_played = tx.keeps_rule("a week in which nobody played never closes", was_played)
  proved require kept_was_played

  in_turn = not closes or region.week - 1 == before.region.week
  kept_in_turn = tx.keeps_rule("weeks close one at a time", in_turn)
  proved require kept_in_turn

  all_reported =
    not closes or mills.all().keys().all(owner => reports.has((owner, before.region.week)))
  kept_all_reported = tx.keeps_rule("a week closes for every mill", all_reported)
  proved require kept_all_reported

  deadline_stands = if closes {
    deadlines.has(region.week)
  } else {
    deadlines.all_old_rows(
      before.deadlines,
      due => due.closes_at <= tx.now and not before.is_week_played(),
    )
  }

  kept_deadline_stands =
    tx.keeps_rule("each week gets a deadline, which stands unless it passes idle", deadline_stands)
  proved require kept_deadline_stands

  if not tx.skips_proof {
    proved require first_move_leaves_a_deadline(before, after, tx.now)
  }
}

// Whoever first plays in a week leaves it with a deadline, and one that's still to come.
spec fn first_move_leaves_a_deadline(before: State, after: State, now: Moment) -> Bool {
  if is_closing(before, after) or before.has_play() or not after.has_play() { return true }
  after.deadlines.row(after.region.week) is some(due) and now < due.closes_at
}

// Rule 8: only the trainer invites, or sees the fiber account. Both routes take a `Staff` caller,
// and `trainer.set_up` leaves the role with one account.
fn rule_8_trainer_invites(before: State, after: State, edit tx: Tx) {
  trainer_invites = after.invitations.all_changes(before.invitations, (_, old_row, _) => {
    old_row is not none or tx.role >= trainer.role
  })

  kept_trainer_invites = tx.keeps_rule("only the trainer invites", trainer_invites)
  proved require kept_trainer_invites
}

// Rule 9: an invitation opens one mill at most. `invitations.admit` matches it to its code.
fn rule_9_invitations_open_one_mill(before: State, after: State, edit tx: Tx) {
  State { mills, has_had_trainer, invitations, .. } = after

  stays_private = has_had_trainer or not before.has_had_trainer
  kept_stays_private =
    tx.keeps_rule("a region that has had a trainer never opens to all", stays_private)
  proved require kept_stays_private

  invitations_last = invitations.all_changes(before.invitations, (_, old_row, new_row) => {
    new_row is some(now) and (now.is_used or old_row?.is_used != true)
  })

  kept_invitations_last =
    tx.keeps_rule("an invitation is kept, and once used stays used", invitations_last)
  proved require kept_invitations_last

  // Only the caller's mill can be new, so a change opens one at most.
  opens_own_mill = mills.all_changes(
    before.mills,
    (owner, old_mill, _) => old_mill is not none or owner == tx.user_id,
  )
  needs_invitation =
    before.has_had_trainer and mills.has(tx.user_id) and not before.mills.has(tx.user_id)
  newly_used = invitations.total_change(before.invitations, row => if row.is_used { 1 } else { 0 })
  mills_are_invited = opens_own_mill and newly_used == if needs_invitation { 1 } else { 0 }
  kept_mills_are_invited =
    tx.keeps_rule("each new mill uses one invitation, and nothing else uses any", mills_are_invited)
  proved require kept_mills_are_invited
}

// Rule 10: no bid loses a bale to a lower one. That's claimed by `tender.award` and
// `closing.close_week`, and the type `mill.Bids` can't record when a bid was made.

// Rule 11: a trial changes nothing, and follows the close's rules. That's claimed by `trial.run`,
// `replies.try_blend` and `mill_routes.try_blend`.

// Rule 12: a week's length changes only when someone sets `WEEK`. A start does that with no user.
fn rule_12_week_length_stands(before: State, after: State, edit tx: Tx) {
  length_stands =
    after.schedule == before.schedule or (tx.user_id == "" and not is_closing(before, after))
  kept_length_stands =
    tx.keeps_rule("no player and no close changes a week's length", length_stands)
  proved require kept_length_stands
}

// Rule 13: a leaver's mill is gone. `accounts.leave` deletes it with the account, and
// `clock.on_deadline` checks that each mill has an owner.
