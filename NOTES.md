# Notes

## Open questions
None.

## Rules that must always hold
1. No fiber appears or vanishes. Every kilogram that entered the region is stock, paper in use,
   sludge or waste.
2. Recycling never lengthens fiber.
3. My roll's quality comes from the bales that went into it, and no bale is used twice.
4. I'm paid for an order when my roll meets every limit that it sets, and only then.
5. I get the bales that I pay for, at no more than the price that I saw or bid, and no bale is sold
   twice.
6. Rivals can't see my yard, samples or recipes, or change my mill. Nobody is shown a lot's real
   water and dirt before they've sampled or used it.
7. A week in which nobody played never closes. Any other closes once, for every mill together, and
   never before the deadline last shown, even if the server crashes.
8. Only the present trainer can invite, or see the fiber account.
9. An invitation opens one mill at most, ever, through races and crashes.
10. No bid loses a bale to a lower one, and when it was made never matters.
11. I pay just my price for each bale that I win, get no more than I bid for, and always have room
    for them, even through a crash.
12. Rivals learn nothing of my bids before the close, except that the clock has started.
13. A trial is free and changes nothing. It isn't play, and doesn't start the clock.
14. A trial works out a roll, its faults and its pay by the same rules as the close.
15. A week's length changes only when someone sets `WEEK`, even through a crash.
16. Once I've been told that my account is deleted, my mill takes no part in any close, and isn't in
    the standings, even through a crash.

## Other rules
- The game has no end. The region runs for as long as its data is kept, so a new class needs a new
  data folder.
- Only the trainer sees the fiber account, since its figures give away a lot's real fiber and a
  rival's purchases.
- The trainer is trusted, and may run a mill, with a code like anyone else.
- The present trainer is the one who was added last. A start with no `TRAINER_NAME`, or with one
  that can't be used, leaves the trainer as is. If the trainer deletes their account, nobody has the
  role until a new one is added.
- Data from before there were invitations doesn't show a trainer who deleted their account. On such
  data the present trainer is the newest who still has an account, and if there's none, the region
  is open to all. A start with a new `TRAINER_NAME` puts either right.
- Once a region has had a trainer, a missing, unknown or used code gets 403 `not_invited`, before
  any other refusal of a well-formed request. A refused opening doesn't use its code. An
  `invitation` that isn't text or null gets 400, even in a practice region.
- A code is shown once. A retry of `POST /invitations` with the same `Idempotency-Key` gets 409
  `already_done`, so a trainer who loses the reply makes more.
- What rivals can work out from the market, the standings and the history is part of the game. They
  see a lot's bales go down, each mill's profit and bales used after a close, the count of rolls,
  what each tender sold and its lowest winning price, and weeks later the paper that was sold. With
  two or three mills, that tells much of what a rival bought, bid and made.
- Bales that aren't on tender go to whoever asks first.
- A purchase of a lot that's on tender gets 409 `on_tender`, ahead of `sold_out`.
- A well-formed bid's refusals, in order, are 404 `no_mill` and `no_such_lot`, and 409
  `not_on_tender`, `below_reserve`, `sold_out`, `trucks_full` and `yard_full`. The bid that it would
  replace doesn't count toward the last two, and stands if it's refused.
- A withdrawal gets 404 `no_bid` if there's no such bid, or `no_mill` if the caller has no mill. A
  leaver's bids go with their mill.
- Mills with the same profit are in the standings by name, so of those, the last name takes the
  first turn in a tie.
- Won bales keep their samples, and pay no rent for the week in which they were won.
- Won bales are off the market before new lots are priced and the history's supply is counted.
- Lists of bids and tenders are in the alphabetical order of their lots' ids, which isn't the
  market's order.
- A region that was saved before there were tenders has them at once, for what's left of the open
  week's new lots. Its `next_orders` is empty until its next close, and its earlier reports and
  weeks have empty lists of bids and tenders.
- A returned lot may list a higher strength than its paper had.
- Profit starts at 0 and may go below it. There's no cash to run out of, so nobody is put out of
  the game.
- A mill's name has 1 to 40 characters, and is unique whatever its case. It can't have the invisible
  characters that README.md lists, which rules out the emoji that are built with one, and the only
  space inside it is the ordinary one. Joiners in Persian and Indic words are allowed, but don't
  make a name different. In deciding whether a name is taken, i, I, ı and İ are one letter, and
  other accents count. A mill that's already open keeps its name, even one that would be refused.
- Each mill that takes the region to a new size brings 40 bales to the market, and some paper in
  use. That's the account's `opening` fiber. The bales join the town dealer's lots of that week, if
  there are any, and are then the same as those. From week 2 on, they're on tender either way.
- A roll that ties with a limit meets it. A roll that's over the weight is delivered whole, and
  earns no more.
- A recipe lasts for one week. It isn't refused for a bad forecast.
- A trial takes each lot at my own estimate of its water and dirt, as a forecast does, even if I own
  it or have used it. The real figures would break rule 6, so the real roll and its pay may differ.
- A trial's `water_kg` is all of the weight that isn't fiber or dirt, as a report's is. Fiber is
  rounded down, so that may be up to 5 kg a bale over my estimate.
- A well-formed trial's refusals, in order, are 404 `no_mill`, `no_such_order` and `no_such_lot`,
  and 409 `on_tender` and `sold_out`, wherever the lots are in the blend. A lot that's in my yard
  but no longer on the market has no bales left to buy.
- A trial for one of next week's orders uses today's market and yard. It doesn't allow for
  markdowns, rot or rent, or count bales that I've only bid for.
- A request counts for the week that's open when it's saved, even just after `closes_at`. But a
  purchase, sample, recipe, bid or new mill that comes after an idle week's deadline always gets a
  whole week. `GET /region` may show a passed deadline for the few milliseconds that it takes to act
  on it.
- A purchase or a sample makes its week a played one even if the mill's owner then leaves. A recipe
  or a bid does so only while it stands. Opening a mill doesn't, and nor does the arrival of won
  bales.
- A refused request, a repeat under an `Idempotency-Key` or a restart doesn't start the clock.
  Rivals may see that it has started, but not who started it.
- A played week that comes due while the server is down closes when it starts, and no other weeks
  are made up. If that's over half a week late, the next week is a whole one from then. An idle one
  stops the clock.
- A new `WEEK` applies from the next week on, or from when a stopped clock starts. It's kept before
  the server listens, even if the port then turns out to be taken. If it can't be saved, as on a
  full disk, the start stops.
- Fiber that's too little to fill a bale is waste, and so is the yard of a mill whose owner leaves.
- The bales of a lot are all alike. How many there are, and their price, say nothing of their water
  and dirt: dealers count out even shares at their usual water and dirt. A wet lot leaves more of
  the pile as waste.
- The history's supply counts each lot at its dealer's usual water and dirt.
- A lot that sells out is listed until the week closes, and a sample of it still costs the fee.
- Samples of a lot are forgotten once it's neither on the market nor in the yard.
- Reports and history are kept for 260 weeks.
