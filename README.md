# The Same Fibers Again

This is a paper mill game for trainee wastepaper buyers, and for the trainers who teach them. It's
served over HTTP, and you can play it in a class or practice on your own.

Each player runs a mill in one invented region. You buy bales of old boxes, newspapers and office
paper, sample them for water and dirt, and blend them to meet orders for strength and brightness.
The mill with the most profit leads. Everything that you sell returns weeks later with shorter,
weaker fibers, and fresh pulp is dear, so what you put in today is your rivals' wastepaper next
month.

## A first week

You need Stet and curl 7.82 or later. Run these commands in order, in one shell, from the project's
folder. The first ones build the game, and start a practice region whose weeks last two minutes:

    stet build
    WEEK=2m tmp/main > practice.log 2>&1 &
    SERVER=$!
    until curl -s 127.0.0.1:8080/healthz; do sleep 1; done

Join, and define two helpers. One sends a request as you, and the other waits for a week to begin:

    TOKEN=$(curl -s 127.0.0.1:8080/join --json '{"name": "ann", "password": "a long password"}' |
      sed 's/.*"token":"\([^"]*\)".*/\1/')
    api() { route=$1; shift; curl -s "127.0.0.1:8080$route" -H "Authorization: Bearer $TOKEN" "$@"; echo; }
    wait_for_week() { until api /region | grep -q "\"week\":$1,"; do sleep 1; done; }

Opening the first mill begins week 1. Look at the orders and the market, sample a lot, buy some
bales, and set a recipe for one order:

    api /mill --json '{"name": "Millrace"}'
    api /orders
    api /market
    api /samples --json '{"lot": "1-boxes-town"}'
    api /purchases --json '{"lot": "1-boxes-town", "bales": 9}'
    api /purchases --json '{"lot": "kraft", "bales": 1}'
    api /recipes/1-fluting -X PUT \
      --json '{"blend": [{"lot": "1-boxes-town", "bales": 9}, {"lot": "kraft", "bales": 1}]}'

The last reply forecasts the roll, and lists the limits that it's likely to miss. You may change the
recipe until the week closes. Then your report shows what really happened:

    wait_for_week 2
    api /reports

## A first bid

From week 2 on, the week's new wastepaper is sold by sealed bids. What you win arrives as the week
closes, so bid for what next week's orders need, which are the `next_orders`. A trial shows the roll
that you can expect from a blend, before you own its bales:

    api /orders
    api /market
    api /trials --json '{"order": "3-fluting",
      "blend": [{"lot": "2-boxes-town", "bales": 3}, {"lot": "1-boxes-town", "bales": 7}]}'

The market shows `2-boxes-town` with `"on_tender": true`, and its `price` is the reserve, the least
that you may bid for a bale. Trials are free, so change the blend until it has no `faults`.

The trial's `margin` is what the roll would earn, less the machine's cost and the bales that you
still lack, at their listed price or reserve. It counts the bales in your yard as free, so it isn't
all yours to bid. First take off what you paid for those, and any samples and rent. Then bid:

    api /bids/2-boxes-town -X PUT --json '{"bales": 3, "price": 95}'
    api /mill

Higher bids are filled first, but you pay what you bid, so name what a bale is worth to you. Your
mill now lists the bid, and has 3 bales less `yard_room`. You may send the bid again to change it,
or withdraw it with `-X DELETE`. It's awarded as the week closes:

    wait_for_week 3
    api /reports
    api /history

Your report shows how many bales the bid `won`, and they're in your yard. The history's `tenders`
show the `lowest_price` that won any of each lot, which is a guide to your next bid. When you've
finished, stop the server:

    kill $SERVER; wait $SERVER

## Starting a class

A region that has never had a trainer is for practice. Anyone who can reach it may open a mill, and
it ignores `invitation`. For a class, start on a new data folder, with a trainer. They log in as a
player does, can see the fiber account, and make a code for each trainee:

    DATA=class WEEK=5m TRAINER_NAME=tess TRAINER_PASSWORD='a long password' tmp/main &
    SERVER=$!
    until curl -s 127.0.0.1:8080/healthz; do sleep 1; done

    TOKEN=$(curl -s 127.0.0.1:8080/login --json '{"name": "tess", "password": "a long password"}' |
      sed 's/.*"token":"\([^"]*\)".*/\1/')
    curl -s 127.0.0.1:8080/invitations -H "Authorization: Bearer $TOKEN" --json '{"count": 20}'

Keep that reply, since the codes are shown only once. Each trainee joins, and sends one with their
mill's name, as in `{"name": "Millrace", "invitation": "…"}`. A code opens one mill, even if its
owner later leaves, and doesn't expire. From then on every new mill needs one, even after a start
without `TRAINER_NAME`, while mills that were already open play on.

`TRAINER_NAME` takes a name that no account has ever had, so to replace a lost trainer or password,
set a new name. The former trainer is then just a player, even in a session that's already open.
Their unused codes stay good.

A trainer can't be added if a player has the name, or if the password is under 8 characters. On new
data, that stops the start. **On data that has players, it only logs a warning,** and the server
runs as it did before. So a practice region stays open to all.

## Settings

The server listens on `HOST` and `PORT` (127.0.0.1 and 8080), and keeps one region in the folder
`DATA` (data).

`WEEK` is how long a week lasts, from 1s to 8760h, and any other value stops the start. The region
keeps the last one that it was started with, and uses that if `WEEK` is missing or empty. If it has
kept none, as on data from an older release, a week is seven days. **An open week can't be
shortened,** even by a start with a new `WEEK`, so set it before anyone plays.

## Routes

| Route | What it does |
|-|-|
| `GET /healthz` | Answers 200 while the server is up, and needs no token |
| `POST /join`, `POST /login` | Take a `name` and a `password`, and return a token. All of the routes below need it |
| `POST /logout`, `DELETE /me` | End a session, or delete the account and its mill. Ten minutes after logging in, deleting takes the `password` too |
| `POST /invitations` | Takes a `count` from 1 to 200, and returns that many new `codes`. Only the trainer may call this |
| `POST /mill`, `GET /mill` | Open your mill, with a `name` and in a class an `invitation`, or see its profit, yard, recipes and bids |
| `GET /orders` | This week's six `orders`, which every mill may fill once each, and the six `next_orders`, which take recipes from next week |
| `GET /market` | The lots for sale, whether each is `on_tender`, and your own estimate of their water and dirt |
| `POST /samples` | Sample a `lot` that's on the market or in your yard |
| `POST /purchases` | Buy `bales` of a `lot` that isn't on tender, which arrive at once. Send an `Idempotency-Key` to retry safely |
| `PUT`, `DELETE /bids/:lot` | Set or replace your one bid on a tendered lot, for `bales` (1 to 80) at a `price` each (1 to 1,000 whole crowns), or withdraw it |
| `PUT`, `DELETE /recipes/:order` | Set aside a `blend` of your bales for an order, or free them |
| `POST /trials` | Try a `blend` for an `order` of this week or next, without owning its bales. Returns the roll as a report would, with `to_buy` and `margin` |
| `GET /reports` | Your closed weeks: rolls, faults, bids, sales and costs |
| `GET /region` | When the week closes, unless the clock is stopped, and the standings |
| `GET /history` | Each week's tenders, and its use of fresh pulp, beside the wastepaper that was on sale after it |
| `GET /fiber` | Where all of the fiber is, in kilograms. Only the trainer may see this |

The last week comes first in `/reports` and `/history`. They take a `limit` from 1 to 100, and
`from` set to the previous page's `next`. A refusal has a code and a message, as in
`{"error": "sold_out", …}`.

## How the game works

**The clock** waits for the class. If at a week's deadline no mill has a recipe or a bid, and none
has bought or sampled in that week, the week stays open, nothing changes, and `/region` has no
`closes_at`. The next purchase, sample, recipe, bid or new mill starts the clock, with a whole
`WEEK` from that moment.

**Bales** all weigh 500 kg, so water and dirt come in place of fiber. Curbside dealers are cheap, wet
and dirty, sorters are dear and clean, and the town's dealer is in between. A sample costs 15 crowns
and is a little off, and you may take five of a lot. Fresh pulp is clean and never runs out: `kraft`
is the strongest, and `bleached` the brightest.

**A mill** can haul 28 bales of wastepaper a week, keep 80 bales at 4 crowns a week each, and make
three rolls a week of up to 16 bales, at 300 crowns a roll. Its profit is the score.

**A new mill's name** has 1 to 40 characters, and is unique whatever its case. It can't have the
blanks U+2800, U+FFFC, U+13441, U+13442, U+16FE4 and U+1D159, or a character that Unicode marks as
invisible, but for a joiner in a Persian or Indic word. Other blank or look-alike characters may
pass, such as a Cyrillic A for a Latin one, so two names in the standings can still look the same.

**A tender** lasts for the week in which a wastepaper lot is listed, from week 2 on. Pulp, week 1's
lots and older lots are bought outright, by whoever asks first. Bidding is free. A bid can't be for
more than the lot has, and yours may total 28 bales. They hold their room in your yard, but take
none of this week's `truck_room`.

**The award** is part of the close, and ends every bid. Each lot goes to the highest prices first,
so a bid may be partly filled, and winners pay their own price. Bids that tie take one bale each in
turn, going up from the bottom of the standings as they were before the close. Won bales are charged
to the closing week, arrive after its rolls and rent, and use up the new week's `truck_room`. Unsold
bales stay on sale.

**A trial** is free, changes nothing and isn't play. Its blend may name pulp, and any lot that's on
the market or in your yard. It makes the roll as the close would, but from your own estimates of
water and dirt, so the real one may differ. `to_buy` is the listed price, or the reserve, of the
bales that you lack. Those in your yard count unless they're set aside for another order. `margin`
is `paid`, less `to_buy` and the machine's 300 crowns, so it leaves out what your own bales cost.

**A trial is refused** if you lack more of a lot than the market has left. One for this week's order
is also refused if you lack any bale of a lot that's on tender, whatever you've bid, since it would
arrive too late. Room in your trucks, yard and machine isn't checked.

**A trial for next week** uses today's market and yard. It doesn't allow for markdowns, rot or rent,
or count bales that you've only bid for. So it may use a lot that rots at this close, as a lot from
week 1 does when week 4 closes. You have to buy those bales now, since they'll be gone next week.

**Fiber** has six lengths, and each trip through recycling moves it down one.

| Length in mm | 3.0 | 2.4 | 1.8 | 1.3 | 0.9 | 0.4 (fines) |
|-|-|-|-|-|-|-|
| Strength | 100 | 80 | 62 | 46 | 32 | none |

**A roll** keeps 96% of each length in its bales, apart from the fines. The rest is sludge. Its dirt
is the kilograms that went in for each tonne of fiber. Its strength is the mean of the fiber that it
keeps, less a point for each 15 of dirt, and its brightness is the mean of the fiber that went in,
less a point for each 12. All of these are rounded against the mill. A roll that misses any limit
earns nothing, and goes to waste.

**Sold paper** comes back as news after two weeks, boxes after three and office paper after four, a
little darker. About 90% of boxes are collected, and 80% of the others. New lots cost more when their
grade is scarce: from half their usual price in a glut, to 150% when there are only 8 bales of that
grade on sale for each mill that made a roll last week. An unsold lot gets 10% cheaper each week,
and rots after four.

A returned lot may list a higher strength than its paper had, because its weakest fibers have become
fines, which a lot's strength leaves out. No fiber has grown. Fines wash out, so such a lot makes
strong paper, but little of it.

## What's proved, and what's tested

The numbers are those of the rules in NOTES.md. Each is backed in up to four ways:

- **Proved always** means that no request or background job can break it.
- **Proved** means that it's true of the step that's named, for every input.
- **Checked** means that the server tests it each time, and saves nothing if it's false.
- **Only tested** means that it held in the cases that the tests try.

Two gaps apply to all of the rules:

- The proofs cover calls that don't panic, and they trust the store.
- It's only tested that a route acts on what the player sent, and that its reply shows the true
  figures, such as a lot's price and fiber length, a report or the order of the standings.

### 1. Fiber adds up

- **Proved always,** and checked again before each change is saved:
  - The fiber that has entered the region equals what's in stock, in use, sludge or waste.
  - Sludge and waste never fall.
  - Fresh pulp enters only as pulp bales in a yard, and other fiber only with a new mill's town, up
    to 44 tonnes each.
- **Only tested:** Each loss is rightly counted as sludge or as waste.

### 2. Fiber never lengthens

- **Proved always:** For any length, the fiber in stock or in use that's at least that long grows by
  no more than what enters the region.
- **Proved of papermaking:** A roll keeps 96% of each length but the fines. If it's sold, just that
  fiber goes into use.
- **Proved of recycling:** A returned bale has no greater share of long fiber than the used paper
  would have if every fiber were one length shorter, give or take 5 kg.
- **Checked on every call:** The dealers bale no more fiber than there is.
- **Only tested:** The right amount of a roll comes back, in the right week and as the right grade.

### 3. A roll comes from its bales

- **Proved of a recipe:**
  - It sets aside just the blend that was asked for.
  - It's accepted whenever the order is this week's, the machine has room and the yard has the
    bales.
  - Setting or canceling it leaves the other recipes their bales.
- **Proved of the close:**
  - Each roll is worked out from its recipe's bales alone, and just those leave the yard.
  - It's no brighter than the brightest of them.
- **Only tested:** The formulas for strength, brightness and dirt match a plain model.

### 4. A roll is paid for if it meets every limit

- **Proved always:**
  - A recipe is for one of the open week's orders.
  - Those orders don't change until the week closes, and then the next orders take their place
    unchanged.
  - A saved report is never edited, and is kept until it expires or its owner leaves.
  - Profit changes only when a week closes.
- **Proved of the close:**
  - Each recipe gets exactly one roll, which earns its order's price if it meets every limit, and
    nothing otherwise.
  - The saved report has those rolls and the mill's real costs, and the profit moves by its sales
    less those costs.
- **Only tested:** A report lists the right blend, water, dirt and faults.

### 5. A mill gets the bales that it pays for

- **Proved always:**
  - Until the close, a mill's bill for bales changes only when its yard gains some. Its bill for
    samples, and what it has hauled, never fall.
  - Every bid is on a lot that's on tender.
  - A mill's bids total 28 bales at most, and fit in its yard beside what's there.
- **Proved of a purchase:**
  - It puts exactly the bales asked for in the yard, takes as many from their lot, and charges the
    lot's current price for each.
  - It's refused just when there's no such lot, the lot is on tender or has too few bales, or the
    trucks or yard have no room. Then it changes nothing.
- **Proved of a bid:**
  - It replaces just the mill's own bid on that lot.
  - It's refused for just the reasons in NOTES.md, and then changes nothing.
- **Proved of the close:**
  - The report has each of the mill's bids, and none wins more than it asked for.
  - The mill is charged its own price for each bale that it won, and its yard gains just that many
    of each lot. They count as hauled, and its bids end.
- **Proved of the step that hauls won bales:** They're that lot's bales, and it loses as many.
- **Checked before each change is saved:** A lot is listed once, and never gets dearer. Its
  description and what's in its bales never change.
- **Only tested:**
  - New lots get the right prices.
  - Won bales keep their samples.
  - The rule holds through retries, races and crashes, such as a race for the last bales.

### 6. Secrets stay secret

- **Proved always:** Outside a close, nobody changes any mill but their own.
- **Proved of `GET /mill`, `/market`, `/orders` and `/region`, and of any trial:** The answer would
  be the same whatever was really in any bale or in the fiber account, and whatever a rival's yard,
  samples, recipes and bids were. A bid may start the clock, though.
- **Proved of a bid:** Whether it's accepted depends only on the week, the market and the bidder's
  own mill.
- **Only tested,** by playing twice with different secrets and comparing what rivals are sent:
  - A rival's reports stay secret, and no other route gives away a bid or any other secret.
  - No move or close copies a secret into something public.
  - A bid that wins nothing stays secret after the close.
- **Not checked at all:** How long a reply takes might tell something.

NOTES.md says what rivals can still work out.

### 7. A week closes once, if anyone played

- **Proved always:**
  - A week closes only if a mill has a recipe, a bid or a bill for bales or samples, or a mill that
    left is on record as having had such a bill.
  - Weeks close one at a time, with a report for every mill and a deadline for the next week.
  - A deadline stands unless it has passed in an idle week.
  - A week's first move leaves it a deadline that's still to come.
- **Proved of the job that runs at a deadline:** It closes a week that was played, and otherwise
  just stops the clock.
- **Checked before each change is saved:** A week never closes before its deadline.
- **Only tested:**
  - Each purchase and sample counts as play, the right requests start the clock, and a new deadline
    is as far off as it should be. These are compared with a plain model.
  - A week does close when it's due, through crashes and disk faults, and in a full region of 200
    mills.

### 8. There's one trainer

- **Proved always:** Only a caller with the trainer's role makes an invitation.
- **Only tested:**
  - `/fiber` needs that role too.
  - However often the server is restarted, just the trainer who was added last has the role.

### 9. An invitation opens one mill

- **Proved always:**
  - Once a region has a trainer on record, every new mill uses up exactly one invitation.
  - Nothing else uses one, and a used one is never removed or made good again.
- **Only tested:**
  - A start puts the trainer on record.
  - A good code is accepted, and the invitation that's used is the one whose code was sent.
  - The rule holds through races and crashes.

### 10. No bid loses a bale to a lower one

- **Proved of the reports that a close saves:** If a bid isn't filled, no lower bid on that lot won
  anything. An equal bid won no more, or one bale more if its mill was lower in the standings.
- **Proved of the step that shares out a lot:** It gives out no more bales than it's handed, and
  keeps none back from a bid that wants one.
- **Checked on every change to a mill's bids:** They're kept in order of lot, with no record of when
  they were made.
- **Only tested,** against a plain model:
  - The close hands that step the whole lot, and awards all that it gives out.
  - The history tells how each tender went.

### 11. A trial changes nothing, and follows the close's rules

One function works out the roll, faults and pay for both a trial and the close. But real bales
differ from the estimates, so the real roll may earn nothing. Even with exact estimates, rounding
can make a trial's roll a few kilograms a bale lighter than the real one.

- **Proved of its route,** by the compiler: It can only read the stored data, so it can't charge a
  mill or start the clock.
- **Proved of a trial:**
  - It shows its order's price as `paid` if its estimated roll meets every limit, and 0 otherwise.
  - It's refused as `no_such_lot` just when a lot is in neither the market's list nor the yard's.
  - For this week's order, it never passes if it needs more of a tendered lot than the yard has free
    for that order.
- **Only tested:**
  - It finds the right order, and is given the right two lists.
  - Its other refusals, and its `blend`, `to_buy` and `margin`, are right.
  - The close makes the same roll from bales like the ones that the trial assumed.

### 12. A week's length stays as it was set

- **Proved always:** No change that's made for a player, and no close, alters the length that the
  region keeps.
- **Only tested,** against a plain model:
  - A start keeps a good `WEEK` and nothing else, through power failures.
  - New deadlines follow it.

### 13. A leaver's mill is gone

- **Checked at every close:** Each mill's owner still has an account.
- **Only tested:** The mill and the account are deleted together, before the reply, through crashes
  and in a week's last milliseconds.
