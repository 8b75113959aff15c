# Notes

## Open questions about the spec
None.

## Rules that must always hold
1. My program always stops. Every loop, `while` or `for`, and every recursive cycle passes through a fuel check, and no run spends more than its budget.
2. I'm stopped only when my budget is really used up. Only calls and turns of loops cost fuel, so a program that can end within its budget isn't stopped. Going above the limit on places is my program's own error, like overflow, though the call that does it has to find a step left. Going above the lists' limit is my program's own error too.
3. The count beside each of my lines is the one that counting that line directly would give, whichever limit I reach.
4. Nothing that I write can read or change the added counters, or the fuel. My values and my output don't depend on them.
5. Apart from being stopped, the rewritten program does just what mine does, and it's the program that I'm shown.
6. The spec's "branches" are the edges of a function's flow graph. A function has one counter, and one more for each condition (`if`, `else if`, `while` or `for`). It has an edge with no counter for each statement, conditions included. So at least half of its edges have none if it has a statement that isn't a condition, and most have none if it has two.
7. The output that I'm shown is the start of what my program printed, within the limit, and I'm told exactly how many lines are missing, or that the last is cut short. My counts, steps, ending and exit code don't depend on that limit.
8. With the default `--output`, no program of up to 1 MB makes the command take more than 1 GB (1,000,000,000 bytes) of resident memory, whatever its fuel and whatever it does with lists.
9. No line hides a loop. Apart from output that's shown, longer lists don't make the average step slower.
10. A list keeps its places just while a variable in scope, an unfinished `for` or an operand in use holds it, and it's only refused places that would go above the lists' limit.
11. A `write` costs no fuel, and its line is counted exactly, like a `print`'s. A program with a function or a variable of its own called `write` gets the report that it would with any other name.

## Other rules
- Time has no limit of its own. A command that's ended from outside gives no counts, and may give no report at all.
- A line's count is how often it started. A `fn` line counts calls, and an `if`, `else if` or `while` line counts tests of its condition. A `for` line counts looks for a next value, and entering the loop is part of the first. `}` and `} else {` have no count.
- Every call costs a step, even that of `main` or of a function that can't be recursive. A call that finds no fuel isn't counted, and the stop is reported at that function's `fn` line.
- A call that would go above the limit on places (README.md) isn't made, isn't counted and costs no step. The run ends at that function's `fn` line with the error `the unfinished calls need too much memory`. If that call also finds no fuel, the run is out of fuel.
- In `[a, b]`, `xs[i]`, `xs[i] = v`, `len`, `push`, `pop` or a `for`, all operands are worked out from left to right, and then checked in that order. The lists' limit is checked last.
- `xs[i] = v` has three operands, so `xs` and `i` each hold a place while a call in `v` runs.
- An assignment lets go of a variable's old list only once the new value has been worked out.
- `print` and `write` show each list as it is once all of their arguments have been worked out. An earlier argument of either holds a place while a call runs.
- `write("", "")` adds a space, so it begins a line.
- A variable lasts until its block closes, and can't reuse the name of one that's in scope. That goes for a `for`'s variable too, which its own `a..b` or `xs` can't name. There are no global variables.
- Names are ASCII letters, digits and `_`. A `$` outside a text or a comment is a mistake.
- An unknown name or a wrong number of arguments is reported before anything runs, even for `len`, `push` and `pop`. So is a `write(…)` that's used as a value, ahead of any mistake in its arguments. Only one such mistake is reported, on standard error.
- `/` rounds down and `%` has the divisor's sign, as in Python. `and` and `or` skip their right side if the left decides. Comparisons don't chain. `not` may follow a tighter operator, as in `true == not false`.
- Overflow, division by zero, a condition that isn't true or false, and a comparison of different kinds of value each end the run with an error.
- Text has no escapes, and can only be stored, printed and tested for equality. `print` puts spaces between its values.
- A function that returns no value gives `nothing`, which can be stored and printed, but not computed with.
- An expression can nest 499 levels deep, counting parentheses, brackets, calls and operators that wait for their right side, so that reading it can't overflow the stack. Blocks can nest to any depth.
- An added check or counter has the indent of the line that opens its block, plus the file's first indent. Two spaces stand in for a first indent that's missing, or has more than 8 characters.
- A printed line is measured for `--output` as the student printed it, before the report indents it or replaces any characters.
- A line that's built by `write`s is one line for `--output`, so if a `print` ends it, it's shown whole or left out whole. One that the run ends for the student takes its bytes plus one, like any other, and only that one can be cut short (README.md).
- A character, in a line that's cut short, is one Unicode code point. So the cut can come between a letter and a combining accent.
- A line that's shown can be of any length. If `write`s put more than 1,000,000 bytes on one, which takes a high `--output`, the program is run a second time to show that line and the later ones. That takes time, but doesn't change the report.
- The student's text and output are indented in the report, and these are shown as U+FFFD: control characters other than tabs, Unicode's line and paragraph separators, marks that change the direction of text, and the 128 private-use characters from U+10FE80.
