PAY    Each morning, a contract pays on each wall for your best poster there.
       If one letter of the name is covered, the poster earns nothing. The name
       alone earns half the rate, and each whole word shares in the other half.
       Reach the promised readers and you win the stake. Fall short and you
       lose it. You can work for one candidate at a time.
CROWDS 3 in 10 read a small poster, and 5 in 10 a big one. It's twice that if
       they're keen on the trade, and a third less if the name is in rows A-C.
CART   It holds 5 rolls of paper and 7 pots of paste a night. A small poster is
       15 by 3 and takes one of each. A big one is 19 by 5 and takes two. Thick
       paste takes double the pots, and has a grip of 18 in place of 6. A pot
       is 15p. A roll is 40p, and 10p more each Sunday. Wages are £3 a night,
       and you're bankrupt if a morning leaves you in debt.
RAIN   For each layer under a sheet, at its thickest, a drizzle takes 1 from
       its grip and a downpour 2. With no grip it falls, and so do the sheets
       that were stuck only to it. What they hid can be read, and earn, again.
MAYOR  The candidate whose name was read most, on anyone's posters, wins on day
       30, and pays you again all that you've earned from their posters.
CREWS  ╔═╗ Yours goes out first. Then come the others, and then the rain.
       ┌─┐ Grubb follows the crowds, but has no ladder for rows A-C.
       ╭╌╮ Miss Pym covers as few names as she can.
       ┏━┓ The Snipes cover a name of yours for each of theirs that you spoil.
       ... These were left from other years. ░ is bare brick.
