# Reviews

## 2027-01-09, of 26439b2

Two bugs, both small. All of this was tried on the built server, over HTTP.

### Bugs

**1. A player who leaves just before the deadline still wins their bid.**

- Input: new data, with `WEEK=2s`. Ann and cy open mills, and ann takes a sample in week 1. In week
  2, ann bids for all 6 bales of `2-boxes-town` at 100, and cy bids for 6 at 200. Cy sends
  `DELETE /me` 6 ms before `closes_at`, and has the 204 before the deadline.
- Right answer: ann wins 6, and the history's `lowest_price` is 100. README.md says that the call
  deletes the account and its mill, and NOTES.md that "a leaver's bids go with their mill".
- What it did: in 4 runs of 20, ann's report had `won` 0, and the history had 6 sold at 200. No
  remaining mill had those bales, or paid for them.
- The same input without ann's bid should leave week 2 open, since a bid makes a week a played one
  "only while it stands" (rule 7). In 4 runs of 10, the week closed.
- It needs close timing. `GET /region` lists a leaver's mill for up to 10 ms after the 204. Leaving
  20 ms ahead was right in 10 runs of 10, and a kill straight after the 204, with a start after the
  deadline, in 50 of 50.

**2. A mill can have a blank name, or pose as a rival, by a blank character beyond U+FFFF.**

- Input: with "Alder" open, other players send `POST /mill` with `{"name": "Alder\ud834\udd59"}` and
  `{"name": "\ud834\udd59"}`. That's U+1D159, the null notehead, which is meant to print as a blank.
- Right answer: 400, as the blank U+2800 gets. NOTES.md says that a name "can't have an invisible
  character".
- What it did: 201 for both, and the standings listed the first beside the real "Alder". "Alder"
  with U+16FE4 (a Khitan filler) or U+13441 (an Egyptian blank) got 201 too. A font that lacks one
  of these shows a box instead.

### For the owner to decide

The documents allow each of these, but it could hurt a player.

- **Should a class start if its trainer can't be added?** I started with `TRAINER_NAME=tess` on a
  practice region where a player had that name. It logged a warning and served on, and a stranger
  opened a mill with no code.
- **Should a trial warn that its pay is a guess?** In 30 new regions I took the fewest unsampled
  bales of `1-boxes-town` that a trial passed for `1-fluting`. Six of the real rolls earned nothing.
- **Should right estimates give the real roll?** My samples averaged just what the bales held, 67 kg
  of water and 20 of dirt. A trial of 10 gave 3,808 kg and 710 of water, and the close 3,848 kg and
  670. So near an order's least weight, a trial can ask for a bale that isn't needed.
- **Should a trial pass a blend that can't be had in time?** In week 2, 6 of `2-boxes-town` and 5
  `kraft` for `2-fluting` showed no faults and full pay. That lot is on tender, so its bales would
  arrive after the order had gone.
- **Should a name's spelling settle ties?** Names are ordered by character code, with any spaces at
  their ends. At equal profit the standings were "Cedar", "birch" and then "Alder" with U+3000, a
  wide space, in front. That last mill won the one bale that the three tied for.
- **Should look-alike names be refused?** "Alder" with a Cyrillic or a full-width A opened beside
  "Alder".
- **Should someone with no invitation see a class?** They can join, and read its standings, market
  and history.
- The owner has already settled these, and they still hold. In a practice region, joining, buying
  and leaving ten times emptied the market. One player who only bought pulp kept the weeks closing,
  so an absent rival paid rent, and by week 8 there was no wastepaper. A trainer who runs a mill can
  work out from `/fiber` how much fiber the first lots really hold.

### Tried, with no fault found

- Three classes of 100 weeks, with late mills, leavers and a kill every tenth week. A separate model
  checked 17,000 trials, 950 bids and 800 rolls: costs, refusals, awards, pay, rent, yards,
  markdowns, the history and the fiber account. It didn't recompute strength or brightness.
- A full region of 200 mills, with 1,800 tied bids. Races for one code, the last place and the last
  bales. One `Idempotency-Key` sent 20 times at once, after a kill, by a rival and on a trial.
- Callers with no token, mill or invitation. Odd bodies, numbers, ids, paths and names, the longest
  blend, and a rival's page cursor.
- A second server on the same data (refused), data reached through a link, and a data file cut in
  half (it starts on what's left, and logs that).

I didn't try data from an older release, a full disk, or leaks by timing.

## 2027-01-09, a second review, of 712ad64

One more bug, a very small one. I looked where the review above didn't, on the built server. The
code hasn't changed since then, so its two bugs are still open.

### Bug

**A Turkish name can be taken again in capitals.**

- Input: on new data, one player opens "Aydın", with a dotless ı. Another sends `POST /mill` with
  `{"name": "AYDIN"}`, which is that name in capitals.
- Right answer: 409 `name_taken`, as "ALDER" gets after "Alder". NOTES.md says that a name "is
  unique whatever its case".
- What it did: 201, and the standings listed both. "IŞIK" opened beside "Işık" too, and "ipek"
  beside "İpek". So did the Greek "ΟΔΟΣ" beside "Οδός", though those differ by an accent as well.
  "STRASSE" and "CAFÉ" were rightly refused after "Straße" and "Café".

### For the owner to decide

The documents allow each of these, but it could hurt a class or a player.

- **Should the trainer be able to shorten an open week?** I restarted a `WEEK=2s` region and left
  `WEEK` out. The played week closed, and the next deadline was seven days off. A restart with
  `WEEK=2s` and a purchase didn't move it, and no route does. So one slip costs a class a week of
  waiting, or its game.
- **Should `margin` be offered as what's safe to bid?** README.md calls it "how much you could bid
  over the reserves, in all, before the roll lost money", but it counts the yard's bales as free. In
  week 2, with three mills, 3 of `2-boxes-town` and 9 of `1-boxes-town` for `3-fluting` had a
  `margin` of 604. Once I'd bought the 9, it was 1,252. I bid 1,251 over the reserves and won. The
  roll was paid in full, and the mill lost 683.
- **Should a trial warn that a lot is about to rot?** In week 4, 12 of `1-boxes-town` for
  `5-fluting` showed no faults and full pay, with 32 bales left. In week 5, buying them got
  `no_such_lot`. The market doesn't mark a lot's last week either.

### Tried, with no fault found

- A class of nine mills for 275 weeks, against a separate model that follows each length of fiber.
  It recomputed the weight, strength, brightness, dirt and sludge of 4,677 rolls, and the week,
  grade, label and price of 2,226 returned lots. On average 87% of boxes came back, 78% of news and
  76% of office paper.
- After those weeks and a kill, reports and history paged through just the last 260. A cursor to an
  expired week gave an empty page.
- Data from four older releases (c94f21f, 1ef6567, 8312414 and 2a30635), killed in mid-week. Mills,
  reports and history were kept, tenders began at once, and a replaced trainer had no rights. Names
  that are now refused still loaded. Each older release then refused the upgraded data, unharmed.
- No room to save, across a deadline. I limited the server's file size, and didn't fill a real disk.
  Writes got 507, and reads and trials went on. Once there was room, the week closed once, with its
  roll and its award.
- A full region for 12 weeks, with 600 rolls and up to 5,400 bales won in a week. Every close came
  within 0.1 s of its deadline. Also 99,200 idempotency keys from one player, in 128 MB of memory.
- The time that four kinds of request took, with and without a rival's nine bids. Over 40 rounds
  it didn't give the bids away.
- A request that's held open while its sender logs out or leaves, and 150 races between opening a
  mill and leaving. None left a mill behind. Leaving after ten minutes, with and without a password.
- Odd values of `WEEK`, `TRAINER_NAME` and `TRAINER_PASSWORD`, a player who takes a deleted
  trainer's name, and README.md's first week and first bid, as they're written.

I didn't try a machine whose clock is set back, a retry after a day, or restoring a backup.
