# Notes

## Rules that must always hold
1. Nothing that I do as mayor changes what the volcano does, or when.
2. A reading is the hidden state plus noise, and is never further from the truth than its stated margin. I don't see the truth until my term is over.
3. Each needless evacuation makes the households that lived through it slower to obey the next. A needless order costs trust, paid or not, so thanks never outweigh it.
4. Households judge me only on what they've lived through: not on what was underground, on another village's warning, or on anything before they came.
5. Every islander is accounted for. Nobody vanishes, is counted twice or comes back from the dead, and the chronicle's numbers are the real ones.
6. No boat carries more than its capacity, and nobody crosses the water without one.
7. Every crown of the taxes goes to a work, is in the chest, or was paid to a living household that was owed it. The chest is never overdrawn.
8. A household judges my pledges only by how it was treated itself.
9. Only a household that was itself paid gives thanks, once for each payment.
10. A household that heard my order and found the road full never asks where my order was.
11. Only a mayor who never warned anyone is the Sleeper.

## Other rules
These are the rules that SPEC.md, README.md and the in-game `guide` don't give.

### The term
- Every term has its first eruption in year 3 or later.
- Shares are set only at the council, and carry over from year to year. Warnings and pledges are set only during a rumble, and stand until they're changed or it ends.
- A household leaves, sails, dies or emigrates as a whole. There are no births or natural deaths, and two households of settlers arrive each year after the first.
- Seats on the road and in the boats, and relief, go in the register's order, in which the villages take turns and settlers come last.

### Taxes
- Taxes are a crown a head. Last year's hardship cuts a household's tax by a quarter, by half or to nothing, before any relief, but only if it left home or its village was struck.
- The taxes are divided by rounding the running totals down, with the chest last. A term starts with an empty chest and no share for it, and giving three shares sets the fourth to 0.

### Warnings and trust
- Trust is held within 0 to 100, once all of a rumble's gains and losses have been added up.
- Only weeks of warning in a row add force to an order. One calm week wipes out the force of earlier warnings.
- A household that has left home doesn't hear later warnings, and doesn't turn back if its warning is lifted. So one that left ahead of an order judges the mayor as if there had been none.
- An order is needless if nothing hit the household's village, however close the magma came. It costs much less trust if the mountain erupts on another side. The loss needn't show in the next evacuation, since a small one may not delay anyone by a whole week, and the road is often the limit.
- A harvest is only lost to an order that's followed by no eruption. Any other leaving at harvest costs no more than in another season.
- A household that finds the road full counts as having tried to go for the rest of that rumble, even if it later gives up. If it's at home when its village is struck, and heard an order in any week, it loses 10, even if the order was lifted. Any other household that's struck at home gains 15 if an order still stood, and loses 25 if none did.
- The quay's danger is the greater of Eelhaven's and the wave's, so even a small eruption that strikes Eelhaven can kill there. A household that survives on a struck quay loses 10 trust, before any relief, whatever it was told and even if its village is spared.

### Pledges and relief
- A household at home that believes its village's pledge has 15 more urge to leave that week. A pledge adds no force to a later order, and is no warning to those who stay at home.
- A household is owed only if it sets out while its village has a pledge, so queuing earns nothing. If it has heard no warning in that rumble, it has the trust, hardship and words of one that left on a watch, paid or not. Both hold whether or not it believed the pledge.
- When a rumble ends, debts to the dead lapse, and the rest are settled before anyone judges the mayor or emigrates. If the chest can't cover one, the next is still tried. No debt carries over, and a resignation settles nothing.
- A paid household has half of that rumble's hardship, for tax and toward emigrating, and half of any loss of trust. Both halves round up, and a gain isn't halved. Its thanks then add 3, whatever it was owed, but stop short after a needless order, so that it still loses at least 1.
- An unpaid household has its usual hardship, and 15 taken off its usual change of trust.

### What the mayor is told
- The news and the chronicle report on relief after each rumble, unless nobody was owed and the chest is empty.
- After a rumble, the news gives each inhabited village a row, with its trust and what most of its households say. If one of them went unpaid, even one that then emigrated, "You promised relief, and some of us got none." takes the place of "The mayor kept a cool head." One line stands for all the rows only if nobody was paid or went unpaid, and every village speaks of a cool head.
- A visited household names every year in which it was paid or cheated, however long ago.
- A resignation reveals the truth too, with the rest of any rumble under way, but nothing of later years.

### The verdict
- It compares the deaths with those of the same years under a mayor who gives equal shares to the three works, with no chest, warnings or pledges.
- It reports on relief if a council ever put a crown in the chest, or the mayor ever pledged, even if no week passed under that pledge. Debts that lapsed, or that stood at a resignation, count as neither paid nor unpaid. If anything is owed when the mayor resigns or the input ends, the report ends by saying how much, even if the chest could have paid.
- The mayor's name goes by the warnings, and here a watch, an order or a pledge is a warning once it has stood for a week, though the chronicle shows what was really said. A mayor who gave none is the Sleeper, or the Lucky if nobody died. A mayor has cried wolf after false alarms in more than half of the rumbles, or after any if 75 people or more have emigrated, where a false alarm is a rumble with an order and no eruption. Any other mayor is the Well-Meaning if the deaths are more than two thirds of the other mayor's.

### Input and exit codes
- A mistaken command doesn't use up the turn, and a line of nothing but commas is one.
- A line of input has no size limit, and one of 100 MB can take 1 GB of memory.
- The exit code is 0 however the term went, 2 for a bad option or input that can't be read, 101 if the output can't be written, and 141 if its pipe is closed.
