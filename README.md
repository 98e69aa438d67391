# The Same Fibers Again

A paper mill game, served over HTTP. Rivals buy and blend wastepaper, and everything that they sell
returns weeks later with shorter, weaker fibers.
