# Reviews

## 2027-01-07, after thanks were added
**No bug found.** Below, semicolons separate the lines typed.

### What I tried
- The ticket's eight cases, which give its figures for the villages' trust, relief, taxes, deaths and the name.
- 1,500 random terms with warnings, pledges and extreme budgets, a fifth of them cut short. I checked the printed text against itself: boat loads, the census, departures, deaths, emigrants, taxes, the chest, each reading against the revealed truth, the other mayor's toll, and that the volcano is the same under a silent mayor. Nothing disagreed, crashed or ran past 80 columns.
- Six fixed ways of governing on 400 islands each, to see which names they earn.
- Odd input: CRLF, a byte order mark, NUL, no last newline, commas, the smallest and largest seeds, bad options, closed input, a full output, and the game piped into itself.

### For the owner to decide
None of these counts as a bug, since each could be what you want.

1. **A comma inside a number splits it into two shares.** Island 10: `spend 1,000 500 500` is taken as `1 0 500 500`. Instruments and roads get 0 crowns, and the chest gets 299. The budget table shows this before it's approved, but there's no complaint, and the game writes large sums with commas itself. Should it be refused?
2. **A mayor who gave the right order can be named the Sleeper.** Island 71: `next` 13 times, `evacuate all`, then `next` to the end. The order comes two weeks before the eruption, 292 people sail, and 263 die against 372. The mayor is "the Sleeper, who kept the peace of the graveyard". NOTES.md gives that name only for a mayor who never warned anyone.
3. **One false alarm can make the Mayor Who Cried Wolf, for emigration that it didn't cause.** Island 425: `next; evacuate a`, then `next` to the end. 84 people leave for good, and the mayor has cried wolf. Under a silent mayor 87 leave. This follows NOTES.md.
4. **Resigning hides debts from the verdict.** Island 10: `next; evacuate all; pledge all; next; resign`. The mayor owes 209 crowns and the chest is empty, but the verdict says "let 0 crowns go unpaid". This follows NOTES.md. Should it say what was still owed?
5. **The news can praise a mayor who has just cheated people.** Island 20: `next; pledge all; next; next; next`. 28 households go unpaid, and every village's trust falls from 70 to between 67 and 69. The news reports the debt, leaves out the trust, and ends with `The villages say: "The mayor kept a cool head."`
6. **An order for the wrong side doesn't always cost "much less trust",** as NOTES.md says it does. Island 13: `next` 8 times, then `evacuate all; next; next; visit b`. Bellwater isn't struck, but Silva was on the quay when the wave came, and falls from 76 to 66. With no eruption it would have lost 12. That seems fair, so the note may be what needs changing.
7. **Thanks can be 1 and not 3,** which is the open question in NOTES.md. Island 13: `spend 1 1 1 1`, `next` 8 times, then `evacuate a; pledge a; next; next; visit a`. Russo is paid, and falls from 76 to 75.

You have already settled these two as built, and both still happen:
- A household that left before an order never hears it. Island 7: `next` 14 times, then `evacuate a b c; next; next; visit a`. Baptista had already left, loses 25 trust, and asks "Where was your order when it mattered?"
- A line of 100 MB takes about a second, and 1 GB of memory.

## 2027-01-07, a second look, at single households and at changing one's mind
**No bug found.** The program is the same as in the review above, whose points still stand.

### What I tried
- 2,000 whole terms, played a line at a time against a separate model of every household. It checked who leaves, queues, sails, is paid and emigrates, the debts, the taxes, the trust, where each named family died, and what visited households say. Some terms emptied a village. Nothing disagreed. I wrote the model after reading the code, so it would share a misread rule.
- 300 terms in which every warning, pledge and budget was first set wrongly, and then corrected twice over, in capitals and in a shuffled order, among questions and mistakes. Each ended with the same chronicle, revelation and verdict as the plain term.
- The guide and NOTES.md against the rules as built, including how many villages each size of eruption strikes, worked out for all 360 bearings.
- A real terminal: Ctrl-D on an empty and a half-typed line, Ctrl-C, a resize, stopping and resuming, and a whole term pasted at once.

### For the owner to decide
None of these counts as a bug, since each could be what you want. In the first three, the program has a rule that the guide and NOTES.md leave out.

1. **Lifting an order makes those at home forget it, but only if they're then struck.** Island 13: `next` 8 times, then `evacuate d; next; watch d; next; visit d`. Greco heard the order and found the road full, yet loses 25 and asks "Where was your order when it mattered?" Under a standing order it loses 10, and says "We tried to go". NOTES.md says that such a household "counts as having tried to go for the rest of that rumble". Commit 1c38560 limits that to a standing order on purpose, so the note may be what needs changing.
2. **One calm week wipes out the force of earlier warnings.** The guide says only that "each week of warning, up to three, adds force to an order". Island 22: `next; watch a; next; next; calm a; next; evacuate a; next`. 84 people try to leave Ashgrove, just as with no watch at all. With the calm week first and the two weeks of watch after it, 109 do. Should the guide say "in a row"?
3. **A small eruption can kill on the quay.** The guide says that only the mainland is safe, but names just the wave of a large or great eruption as the quay's danger. The quay also shares Eelhaven's. Island 13: `next` 15 times, then `evacuate all; next`. A small eruption kills 6 there.
4. **Leaving on a watch can cost more trust than leaving on a needless order.** Island 13: `next` 6 times, `watch a`, `next` 4 times, then `visit a`. The mountain erupts on another side, and a household that left falls from 76 to 71. With `evacuate a` instead, those who left fall only to 72.
5. **Two short commands on one line are read as one.** Island 7: `next; e a, c b`, meant as "evacuate Ashgrove, calm Bellwater", evacuates Ashgrove, Bellwater and Cinderfold. The reply shows this before the week ends. With the commands in full, as in `evacuate a, watch b`, the line is refused.
6. **A full road drops "with no word from you" from the news.** In point 2's last week, four unwarned villages send people to the quay. The news says that three had no word from the mayor, but not Cinderfold, whose road is full.
