# The Same Fibers Again

A paper mill game, served over HTTP. Rivals buy and blend wastepaper, and everything that they sell
returns weeks later with shorter, weaker fibers. Fresh pulp is dear, and what you put in today is
your rivals' wastepaper next month.

## Running it

    stet build
    WEEK=5m tmp/main

It listens on `HOST` and `PORT` (127.0.0.1 and 8080), and keeps one region in the folder `DATA`
(data). `WEEK` is how long a week lasts, from 1s to 8760h, and is seven days if it isn't set. The
first week begins when the first mill opens. Set `TRAINER_NAME` and `TRAINER_PASSWORD` to add an
account for whoever runs the class, who logs in as a player does and can see the fiber account.

## A first week

    TOKEN=$(curl -s 127.0.0.1:8080/join --json '{"name": "ann", "password": "a long password"}' |
      sed 's/.*"token":"\([^"]*\)".*/\1/')
    api() { path=$1; shift; curl -s "127.0.0.1:8080$path" -H "Authorization: Bearer $TOKEN" "$@"; echo; }

    api /mill --json '{"name": "Millrace"}'
    api /orders
    api /market
    api /samples --json '{"lot": "1-boxes-town"}'
    api /purchases --json '{"lot": "1-boxes-town", "bales": 9}'
    api /purchases --json '{"lot": "kraft", "bales": 1}'
    api /recipes/1-fluting -X PUT \
      --json '{"blend": [{"lot": "1-boxes-town", "bales": 9}, {"lot": "kraft", "bales": 1}]}'

The last reply forecasts the roll, and lists the limits that it's likely to miss. Change the recipe
until you like it. Once the week has closed, `api /reports` shows what really happened.

| Route | What it does |
|-|-|
| `POST /join`, `POST /login` | Take a `name` and a `password`, and return a token. The rest need it |
| `POST /logout`, `DELETE /me` | End a session, or delete the account and its mill. Deleting takes the `password` too |
| `POST /mill`, `GET /mill` | Open your mill, or see its profit, yard and recipes |
| `GET /orders` | This week's six orders. Every mill may fill each of them once |
| `GET /market` | The lots for sale, with your own estimate of their water and dirt |
| `POST /samples` | Sample a `lot` that's on the market or in your yard |
| `POST /purchases` | Buy `bales` of a `lot`, which arrive at once. Send an `Idempotency-Key` to retry safely |
| `PUT`, `DELETE /recipes/:order` | Set aside a `blend` of your bales for an order, or free them |
| `GET /reports` | Your closed weeks: rolls, faults, sales and costs |
| `GET /region` | When the week closes, and the standings |
| `GET /history` | Each week's use of fresh pulp, beside the wastepaper that was on sale after it |
| `GET /fiber` | Where all of the fiber is, in kilograms. Only the trainer may see this |

The last week comes first in `/reports` and `/history`. They take a `limit`, and `from` set to the
previous page's `next`. A refusal has a code and a message, as in `{"error": "sold_out", …}`.

## How the game works

**Bales** all weigh 500 kg, so water and dirt come in place of fiber. Curbside dealers are cheap, wet
and dirty, sorters are dear and clean, and the town's dealer is in between. A sample costs 15 crowns
and is a little off, and you may take five of a lot. Fresh pulp is clean and never runs out: `kraft`
is the strongest, and `bleached` the brightest.

**A mill** can haul 28 bales of wastepaper a week, keep 80 bales at 4 crowns a week each, and make
three rolls a week of up to 16 bales, at 300 crowns a roll. Its profit is the score.

**Fiber** has six lengths, and each trip through recycling moves it down one.

| Length in mm | 3.0 | 2.4 | 1.8 | 1.3 | 0.9 | 0.4 (fines) |
|-|-|-|-|-|-|-|
| Strength | 100 | 80 | 62 | 46 | 32 | none |

**A roll** keeps 96% of each length in its bales, apart from the fines. The rest is sludge. Its dirt
is the kilograms that went in for each tonne of fiber. Its strength is the mean of the fiber that it
keeps, less a point for each 15 of dirt, and its brightness is the mean of the fiber that went in,
less a point for each 12. All of these are rounded against the mill. A roll that misses any limit
earns nothing, and goes to waste.

**Sold paper** comes back as news after two weeks, boxes after three and office paper after four, a
little darker. About 90% of boxes are collected, and 80% of the others. New lots cost more when their
grade is scarce. An unsold lot gets 10% cheaper each week, and rots after four.

## What's proved, and what's tested

Proved, for calls that don't panic:
- No route or job makes fiber appear or vanish: what has entered the region is what's in stock, in
  use, sludge or waste. This trusts the store, and is also checked before each change is saved.
- Recycling a pile of used paper never gives more fiber of a length or longer than the pile had, and
  it shortens all but the fines.
- Making a roll takes just the recipe's bales out of the yard, and the roll is worked out from them
  alone. It has no more fiber of any length than they had, and is no brighter than the brightest.
- Each roll that's made earns its order's price if it meets every limit, and nothing otherwise. A
  mill's profit moves by the week's sales less its reported costs.
- A purchase puts exactly the bales asked for in the yard, and charges the lot's current price for
  each. One that's refused changes nothing.

Checked before each change is saved: a week closes once, for every mill, and never early. Profit
changes only then. At any other time, a player can change only their own mill.

Only tested: the formulas for strength, brightness and dirt, against a plain model; that every recipe
gets its roll; how much paper comes back, and when; that fiber is never lengthened over a whole
game; the costs, which requests are refused, and that a lot's price never rises; what the routes
show, and that it hides rivals' plans and unsampled water and dirt; and races, crashes, disk faults
and a full region of 200 mills.
