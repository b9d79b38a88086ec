# Notes

## Open questions
- When does the chronicle reveal the truth? SPEC.md says "then". Here that's when the term ends or the mayor resigns, since an earlier look would give away how full the mountain is.
- What makes an evacuation needless? Here it's what the household saw: it was ordered out, and nothing hit its village. Magma that stalled just below the surface still counts as a false alarm.
- Must every needless evacuation show in the next one? Here it always lowers trust, and so the urge to obey. But trust stops at 0, a small loss may not delay a household by a whole week, and later rumbles that are called rightly earn it back. In about one case in sixteen, just as many want to leave in the first week of the next order, and in one in five just as many get out, since the road is the limit. The alternative is that a household sits out a week of the next order for each needless one.
- Should a household that left ahead of an order be judged by it? Here it never hears it. So it gains trust from a false alarm if it had fled unwarned, and blames the mayor for a missing order if its village is struck, even if the order came in good time. The alternative is that warnings reach the quay and the mainland.
- Should every abandoned harvest count? Here one is only lost to an order that's followed by no eruption. A household that leaves at harvest on a watch, by itself, or for an eruption on another side loses no more than in any other season. The alternative is that it loses the year's tax too.
- Should a line of input have a size limit? Here it has none, and a line of 100 MB can take 1 GB of memory. The alternative is to refuse a longer line than anyone would type.

## Rules that must always hold
1. Nothing that I do as mayor changes what the volcano does, or when.
2. A reading is the hidden state plus noise, and is never further from the truth than its stated margin. I don't see the truth until my term is over.
3. Each needless evacuation makes the households that lived through it slower to obey the next.
4. Households judge me only on what they've lived through: not on what was underground, on another village's warning, or on anything before they came.
5. Every islander is accounted for. Nobody vanishes, is counted twice or comes back from the dead, and the chronicle's numbers are the real ones.
6. No boat carries more than its capacity, and nobody crosses the water without one.
7. Every crown of the taxes goes to instruments, roads or boats.

## Other rules
The in-game `guide` gives the rules that a player needs. These aren't in it.
- Every term has at least one eruption, and none in its first two years.
- Shares carry over from year to year. Warnings carry over from week to week, and are lifted when a rumble ends.
- Warnings can only be set during a rumble, and shares only at the council. A mistaken command doesn't use up the turn, and a line of nothing but commas is one.
- A household leaves, sails, dies or emigrates as a whole. There are no births or natural deaths, and two households of settlers arrive each year after the first.
- A household that has left home doesn't hear later warnings, and doesn't turn back if its warning is lifted.
- A household that finds the road full counts as having tried to go for the rest of that rumble, even if it later gives up.
- Seats on the road and in the boats go in the register's order, in which the villages take turns and settlers come last.
- An order counts as needless even if the mountain erupts on another side, though it then costs much less trust.
- Taxes are a crown a head. Last year's upheaval cuts a household's tax by a quarter, by half or to nothing, but only if it left home or its village was struck.
- The verdict compares the deaths with those of the same years under equal shares and no warnings.
- The mayor has cried wolf after false alarms in more than half of the rumbles, or after any if 75 people or more have emigrated. A false alarm here is a rumble with an order and no eruption. A mayor who never warned anyone is the Sleeper, or the Lucky if nobody died.
- After a resignation in a rumble, the chronicle reveals the rest of that rumble, and nothing of later years.
- The exit code is 0 however the term went, 2 for a bad option or input that can't be read, 101 if the output can't be written, and 141 if its pipe is closed.
