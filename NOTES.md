# Notes

## Open questions about the spec
None.

## Rules that must always hold
1. My program always stops. Every loop, `while` or `for`, and every recursive cycle passes through a fuel check, and no run spends more than its budget.
2. I run out of fuel only when my budget is really used up. Only calls and turns of loops cost fuel, so a program that can end within its budget isn't stopped.
3. However my run ends, the count beside each of my lines is the one that counting that line directly would give.
4. Nothing that I write can read or change the added counters, or the fuel. My values and my output don't depend on them.
5. Apart from being stopped, the rewritten program does just what mine does, and it's the program that I'm shown.
6. The spec's "branches" are the edges of a function's flow graph. A function has one counter, and one more for each condition (`if`, `else if`, `while` or `for`). It has an edge with no counter for each statement, conditions included. So at least half of its edges have none if it has a statement that isn't a condition, and most have none if it has two.
7. The output that I'm shown is the start of what my program printed, within the limit, and I'm told exactly how many lines are missing, or that the last is cut short. My counts, steps, ending and exit code don't depend on that limit.
8. With the default `--output`, no program of up to 1 MB makes the command take more than 1 GB (1,000,000,000 bytes) of resident memory, whatever its fuel and whatever it does with lists.
9. No line hides a loop. Apart from output that's shown, longer lists don't make the average step slower.
10. A call or a list is refused places only if it would go above its limit, and that's my program's own error, like overflow. A list keeps its places just while a variable in scope, an unfinished `for` or an operand in use holds it.

## Other rules
- A call that finds no fuel isn't counted, and the stop is reported at that function's `fn` line.
- An assignment lets go of a variable's old list only once the new value has been worked out.
- `print` and `write` show each list as it is once all of their arguments have been worked out.
- `write("", "")` adds a space, so it begins a line.
- A variable lasts until its block closes, and can't reuse the name of one that's in scope. That goes for a `for`'s variable too, which its own `a..b` or `xs` can't name. There are no global variables.
- Names are ASCII letters, digits and `_`. A `$` outside a text or a comment is a mistake.
- An unknown name or a wrong number of arguments is reported before anything runs, even for `len`, `push` and `pop`. Only one such mistake is reported, on standard error. If a `write(…)` is used as a value, that's reported ahead of any mistake in its arguments.
- `/` rounds down and `%` has the divisor's sign, as in Python. `and` and `or` skip their right side if the left decides. Comparisons don't chain.
- Overflow, division by zero, a condition that isn't true or false, and a comparison of different kinds of value each end the run with an error.
- Text has no escapes, and can only be stored, printed and tested for equality.
- A function that returns no value gives `nothing`, which can be stored and printed, but not computed with.
- An expression can nest 499 levels deep, counting parentheses, brackets, calls and operators that wait for their right side, so that reading it can't overflow the stack. Blocks can nest to any depth.
- An added check or counter has the indent of the line that opens its block, plus the file's first indent. Two spaces stand in for a first indent that's missing, or has more than 8 characters.
- A printed line is measured for `--output` as the student printed it, before the report indents it or replaces any characters.
- A character, in a line that's cut short, is one Unicode code point. So the cut can come between a letter and a combining accent.
- The student's text and output are indented in the report, and these are shown as U+FFFD: control characters other than tabs, Unicode's line and paragraph separators, marks that change the direction of text, and the 128 private-use characters from U+10FE80.
