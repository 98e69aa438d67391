# Notes

## Open questions
None.

## Rules that must always hold
1. No fiber appears or vanishes. Every kilogram that entered the region is stock, paper in use,
   sludge or waste.
2. Recycling never lengthens fiber.
3. My roll's quality comes from the bales that went into it, and no bale is used twice.
4. I'm paid for an order when my roll meets every limit that it sets, and only then.
5. I get the bales that I pay for, and no bale is sold twice. A bought bale costs no more than the
   price that I saw, and a won bale just what I bid. I win no more than I bid for, and always have
   room for them, even through a crash.
6. Rivals can't change my mill, or see my yard, samples or recipes. They learn nothing of my bids
   before the close, except that the clock has started. Nobody is shown a lot's real water and dirt
   before they've sampled or used it.
7. A week in which nobody played never closes. Any other closes once, for every mill together, and
   never before the deadline last shown, even if the server crashes.
8. Only the present trainer can invite, or see the fiber account.
9. An invitation opens one mill at most, ever, through races and crashes.
10. No bid loses a bale to a lower one, and when it was made never matters.
11. A trial is free and changes nothing, not even the clock. It works out a roll, its faults and its
    pay by the same rules as the close.
12. A week's length changes only when someone sets `WEEK`, even through a crash.
13. Once I've been told that my account is deleted, my mill and its bids take no part in any close,
    and it isn't in the standings, even through a crash.

## Other rules

### Trainers and invitations
- The trainer is trusted, and may run a mill, with a code like anyone else.
- The present trainer is the one who was added last. A start that adds none leaves the trainer as
  is. If the trainer deletes their account, nobody has the role until a new one is added.
- Once a region has had a trainer, a missing, unknown or used code gets 403 `not_invited`, before
  any other refusal of a well-formed request. A refused opening doesn't use its code. An
  `invitation` that isn't text or null gets 400, even in a practice region.
- A retry of `POST /invitations` with the same `Idempotency-Key` gets 409 `already_done`, so a
  trainer who loses the reply makes more codes.

### Mills
- The game has no end, and the region runs for as long as its data is kept. Profit starts at 0 and
  may go below it. There's no cash to run out of, so nobody is put out of the game.
- A new name can't have an emoji that's built with an invisible character, and the only space inside
  it is the ordinary one. In deciding whether it's taken, a joiner makes no difference, i, I, ı and
  İ are one letter, and other accents count. A mill that's already open keeps its name, even one
  that would be refused.
- Mills with the same profit are in the standings by name, so of those, the last name takes the
  first turn in a tie.
- Each mill that takes the region to a new size brings 40 bales to the market, and some paper in
  use. That's the account's `opening` fiber. The bales join the town dealer's lots of that week, if
  there are any, and are then the same as those. From week 2 on, they're on tender either way.
- Anyone who has joined may read the market, the orders, the standings and the history, even with no
  mill. They get 404 `no_mill` for a purchase, sample, recipe, bid or trial, or for taking one back,
  before any other refusal of a well-formed request.
- What rivals can work out from the market, the standings and the history is part of the game. They
  see a lot's bales go down, each mill's profit and bales used after a close, the count of rolls,
  what each tender sold and its lowest winning price, and weeks later the paper that was sold. With
  two or three mills, that tells much of what a rival bought, bid and made.
- Reports and history are kept for 260 weeks.

### Lots and bids
- The bales of a lot are all alike. How many there are, and their price, say nothing of their water
  and dirt: dealers count out even shares at their usual water and dirt, and the history's supply is
  counted at those too. A wet lot leaves more of the pile as waste.
- Fiber that's too little to fill a bale is waste, and so is the yard of a mill whose owner leaves.
- A lot that sells out is listed until the week closes, and a sample of it still costs the fee. A
  mill keeps its samples of a lot for as long as that's on the market or in its yard, won or bought.
- A purchase of a lot that's on tender gets 409 `on_tender`, ahead of `sold_out`.
- A bid's refusals, in order, are 404 `no_such_lot`, and 409 `not_on_tender`, `below_reserve`,
  `sold_out`, `trucks_full` and `yard_full`. The bid that it would replace doesn't count toward the
  last two, and stands if it's refused. A withdrawal gets 404 `no_bid` if there's no such bid.
- Won bales are off the market before new lots are priced and the history's supply is counted.
- Lists of bids and tenders are in the alphabetical order of their lots' ids, which isn't the
  market's order.

### Rolls and trials
- A roll that ties with a limit meets it. A roll that's over the weight is delivered whole, and
  earns no more.
- A recipe lasts for one week. It isn't refused for a bad forecast.
- A trial and a forecast take a lot at my estimate even if I own it or have used it.
- A trial's `water_kg` is all of the weight that isn't fiber or dirt, as a report's is. Fiber is
  rounded down, so that may be up to 5 kg a bale over my estimate.
- A trial's refusals, in order, are 404 `no_such_order` and `no_such_lot`, and 409 `on_tender` and
  `sold_out`, wherever the lots are in the blend. A lot that's in my yard but no longer on the
  market has no bales left to buy.

### The clock
- A request counts for the week that's open when it's saved, even just after `closes_at`. But a
  purchase, sample, recipe, bid or new mill that comes after an idle week's deadline always gets a
  whole week. `GET /region` may show a passed deadline for the few milliseconds that it takes to act
  on it.
- A purchase or a sample makes its week a played one even if the mill's owner then leaves. A recipe
  or a bid does so only while it stands. Opening a mill doesn't, and nor does the arrival of won
  bales.
- A refused request, a repeat under an `Idempotency-Key` or a restart doesn't start the clock.
  Rivals may see that it has started, but not who started it.
- A played week that comes due while the server is down closes when it starts, and no other weeks
  are made up. If that's over half a week late, the next week is a whole one from then. An idle one
  stops the clock.
- A new `WEEK` applies from the next week on, or from when a stopped clock starts. It's kept before
  the server listens, even if the port then turns out to be taken. If it can't be saved, as on a
  full disk, the start stops.

### Data from older releases
- Data from before there were invitations doesn't show a trainer who deleted their account. On such
  data the present trainer is the newest who still has an account, and if there's none, the region
  is open to all. A start with a new `TRAINER_NAME` puts either right.
- A region that was saved before there were tenders has them at once, for what's left of the open
  week's new lots. Its `next_orders` is empty until its next close, and its earlier reports and
  weeks have empty lists of bids and tenders.
