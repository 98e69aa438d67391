# Notes

## Open questions
- **How long is a week?** The spec says "each week", so it's seven real days unless the operator
  sets a shorter one.
- **Who may play?** The spec doesn't say, so anyone who can reach the server may sign up and open a
  mill. Nothing stops one person from using two accounts.
- **Does the game end?** The spec gives no ending, so the one region runs for as long as its data
  is kept.

## Rules that must always hold
1. No fiber appears or vanishes. Every kilogram that entered the region is stock, paper in use,
   sludge or waste.
2. Recycling never lengthens fiber.
3. My roll's quality comes from the bales that went into it, and no bale is used twice.
4. I'm paid for an order when my roll meets every limit that it sets, and only then.
5. I get the bales that I pay for, at no more than the price that I saw, and no bale is sold twice.
6. Rivals can't see into my mill or change it, and nobody learns a lot's water and dirt for free.
7. Each week closes once, for every mill together, even if the server crashes.
