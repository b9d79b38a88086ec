# Notes

## Open questions
- When does the chronicle reveal the truth? SPEC.md says "then". Here that's when the term ends or the mayor resigns, since an earlier look would give away how full the mountain is.
- What makes an evacuation needless? Here it's what the household saw: it was ordered out, and nothing hit its village. Magma that stalled just below the surface still counts as a false alarm.

## Rules that must always hold
1. Nothing that I do as mayor changes what the volcano does, or when.
2. A reading is the hidden state plus noise, and is never further from the truth than its stated margin. I don't see the truth until my term is over.
3. Each needless evacuation makes the households that lived through it slower to obey the next.
4. Households judge me only on what they've lived through: not on what was underground, on another village's warning, or on anything before they came.
5. Every islander is accounted for. Nobody vanishes, is counted twice or comes back from the dead, and the chronicle's numbers are the real ones.
6. No boat carries more than its capacity, and nobody crosses the water without one.
7. Every crown of the taxes goes to instruments, roads or boats.
