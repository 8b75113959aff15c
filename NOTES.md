# Notes

## Open questions about the spec
- **What are "most branches"?** I read them as the edges of a function's flow graph, and at least half of those never get a counter. A function with n conditions gets n + 1 counters, which is all that a spanning tree leaves out. So if a branch means only one way out of an `if` or a `while`, about half have a counter.
- **Does a call that can't be recursive cost fuel?** I chose yes. Sixty functions that each call the next one twice have no cycle, and would still run for centuries.
- **What is listed for a run that doesn't finish?** The spec promises nothing. I chose exact counts up to the stop, since that's when a student needs them most.

## Rules that must always hold
1. My program always stops. Every loop and every recursive cycle passes through a fuel check, and no run spends more than its budget.
2. I'm stopped only when my budget is really used up.
3. The count beside each of my lines is the one that counting that line directly would give.
4. Nothing that I write can read or change the added counters, or the fuel.
5. Apart from being stopped, the rewritten program does just what mine does, and it's the program that I'm shown.
6. Most branches have no counter.
