# Notes

## Open questions
None.

## Rules that must always hold
1. Nothing that I do as mayor changes what the volcano does, or when.
2. A reading is the hidden state plus noise, and is never further from the truth than its stated margin. I don't see the truth until my term is over.
3. Each needless evacuation makes the households that lived through it slower to obey the next. A needless order costs trust, paid or not, so thanks never outweigh it.
4. Households judge me only on what they've lived through: not on what was underground, on another village's warning, or on anything before they came.
5. Every islander is accounted for. Nobody vanishes, is counted twice or comes back from the dead, and the chronicle's numbers are the real ones.
6. No boat carries more than its capacity, and nobody crosses the water without one.
7. Every crown of the taxes goes to a work, is in the chest, or was paid to a living household that was owed it. The chest is never overdrawn.
8. A household judges my pledges only by how it was treated itself.
9. Only a household that was itself paid gives thanks, once for each payment.
10. The rules for pledges and thanks change no number in a term with no pledge.
11. A household that heard my order and found the road full never asks where my order was.
12. Only a mayor who never warned anyone is the Sleeper.

## Other rules
The in-game `guide` gives the rules that a player needs. These aren't in it.
- Every term has at least one eruption, and none in its first two years.
- Shares carry over from year to year. Warnings and pledges carry over from week to week, and are lifted when a rumble ends.
- A term starts with an empty chest and no share for it, and giving three shares sets the fourth to 0. The taxes are divided by rounding the running totals down, with the chest last.
- Warnings and pledges can only be set during a rumble, and shares only at the council. A mistaken command doesn't use up the turn, and a line of nothing but commas is one.
- A household leaves, sails, dies or emigrates as a whole. There are no births or natural deaths, and two households of settlers arrive each year after the first.
- A household that has left home doesn't hear later warnings, and doesn't turn back if its warning is lifted. So one that left ahead of an order judges the mayor as if there had been none.
- Only weeks of warning in a row add force to an order. One calm week wipes out the force of earlier warnings.
- A household that finds the road full counts as having tried to go for the rest of that rumble, even if it later gives up.
- A household that's at home when its village is struck loses 10 if it heard an order in that rumble and found the road full in any week, even if the order was lifted. Otherwise it gains 15 if an order still stood, and loses 25 if none did.
- Seats on the road and in the boats go in the register's order, in which the villages take turns and settlers come last.
- An order is needless if nothing hit the household's village, however close the magma came. That's so even if the mountain erupts on another side, though it then costs much less trust, except on a struck quay.
- The quay shares Eelhaven's danger, so even a small eruption that strikes Eelhaven can kill there. Its danger is the greater of Eelhaven's and the wave's.
- A household that survives on a struck quay loses 10 trust, before any relief is counted, whatever it was told and even if its village is spared.
- A needless order lowers the urge to obey, but needn't show in the next evacuation. Trust stops at 0, a small loss may not delay anyone by a whole week, and the road is often the limit.
- A harvest is only lost to an order that's followed by no eruption. Any other leaving at harvest costs no more than in another season.
- A household at home that believes its village's pledge has 15 more urge to leave that week, whatever the chest holds.
- A household is owed only if it sets out while its village has a pledge, whether or not it believes it. Queuing earns nothing.
- A household that sets out under a pledge, having heard no warning in that rumble, has the trust, hardship and words of one that left on a watch, whether or not it believed the pledge or is paid. A pledge adds no force to a later order, and is no warning to those who stay at home.
- When a rumble ends, debts to the dead lapse. The rest are taken in the register's order, before anyone judges the mayor or emigrates. Each is paid in full if the chest can cover it, and otherwise not at all, and the next is tried. No debt carries over, and a resignation settles nothing.
- A paid household has half of that rumble's hardship, for tax and toward emigrating, and half of any loss of trust. Both halves round up, and a gain of trust isn't halved.
- A paid household's thanks add 3 to its change of trust, after any halving and before trust is held within 0 to 100, whatever it was owed and even if it was once cheated. After a needless order they stop short, so that it still loses at least 1.
- An unpaid household has its usual hardship, and 15 taken off its usual change of trust, before trust is held within 0 to 100.
- The news and the chronicle report on relief after each rumble, unless nobody was owed and the chest is empty.
- After a rumble, the news gives each inhabited village a row, with its trust and what most of its households say. One line stands for them all only if nobody was paid or went unpaid, and every village says that the mayor kept a cool head.
- A village never says that the mayor kept a cool head if one of its own households went unpaid in that rumble, even one that then emigrated. Where it would have, it says "You promised relief, and some of us got none."
- A visited household names every year in which it was paid or cheated, however long ago.
- Taxes are a crown a head. Last year's upheaval cuts a household's tax by a quarter, by half or to nothing, but only if it left home or its village was struck. Relief halves the hardship behind that cut.
- The verdict compares the deaths with those of the same years under equal shares for the three works, with no chest, warnings or pledges.
- The verdict reports on relief if a council ever put a crown in the chest, or the mayor ever pledged, even if no week passed under that pledge. Debts that lapsed, or that stood at a resignation, count as neither paid nor unpaid. If anything is owed when the mayor resigns or the input ends, the report ends by saying how much, even if the chest could have paid.
- The mayor has cried wolf after false alarms in more than half of the rumbles, or after any if 75 people or more have emigrated. A false alarm here is a rumble with an order and no eruption.
- A mayor who never warned anyone is the Sleeper, or the Lucky if nobody died. One who warned and didn't cry wolf is the Well-Meaning if the deaths are more than two thirds of the other mayor's. For the name, a watch, an order or a pledge is a warning once it has stood for a week, though the chronicle shows what was really said.
- The chronicle reveals the truth when the term ends or the mayor resigns. After a resignation in a rumble, it reveals the rest of that rumble, and nothing of later years.
- A line of input has no size limit, and one of 100 MB can take 1 GB of memory.
- The exit code is 0 however the term went, 2 for a bad option or input that can't be read, 101 if the output can't be written, and 141 if its pipe is closed.
