# stepbudget
stepbudget is a command for people who teach programming. It runs a student's program, stops it if it loops forever, and shows how often each line ran. The programs are written in [a small teaching language](#the-teaching-language).

## A first run
This program is in examples/countdown.step:

```
fn main() {
  let n = 3
  while n > 0 {
    print(n)
    n = n - 1
  }
  print("Go!")
}
```

Build the command once with `stet build`, and then give it the program:

```
tmp/main examples/countdown.step
```

It prints this report:

```
Rewritten program, with 2 fuel checks and 2 counters:
  fn main() {
    $fuel()
    $count[0] += 1
    let n = 3
    while n > 0 {
      $fuel()
      $count[1] += 1
      print(n)
      n = n - 1
    }
    print("Go!")
  }

Output:
  3
  2
  1
  Go!

Times that each line ran:
  1 ###        1 | fn main() {
  1 ###        2 |   let n = 3
  4 ########## 3 |   while n > 0 {
  3 ########   4 |     print(n)
  3 ########   5 |     n = n - 1
               6 |   }
  1 ###        7 |   print("Go!")
               8 | }

Finished, using 4 of 1,000,000 steps.
```

The report begins with the program as it was run. Each `$fuel()` that was added spends one step of a budget, and stops the program if there's none left. Each `$count` is a counter. Only a few are needed, because the other counts are worked out from them afterward, using a spanning tree of each function's flow graph. Then come the program's output, the student's own lines with their counts, and how the run ended.

To see an endless loop stopped, run `tmp/main examples/runaway.step`. It gets its counts too, with `>` at the line where it stopped. For a program with branches, `tmp/main examples/collatz.step --fuel 1000` prints [examples/collatz.out](examples/collatz.out).

## Using it
    tmp/main [FILE] [--fuel STEPS] [--output BYTES]

With no file, the command reads standard input. The budget is 1,000,000 steps unless `--fuel` gives another. Every call costs one step, even that of `main`, and so does every turn of a loop.

A line's count is how often it started. A `fn` line counts calls, and an `if`, `else if` or `while` line counts tests of its condition, which is why the `while` above has a count of 4. `}` and `} else {` have no count.

| Exit code | Meaning |
|-|-|
| 0 | The program finished |
| 1 | It has a mistake, found before or while it ran |
| 2 | An option is wrong, or the program can't be read |
| 3 | It ran out of fuel |
| 4 | The report couldn't be written |
| 102 | Memory ran out, so there are no counts |

### Long output
At most 100,000 bytes of the program's output are shown, unless `--output` gives another limit. A line takes its UTF-8 bytes, plus one, however many `write`s it was built from. The first line that doesn't fit is left out, with every later one, and the output then ends with a line such as `Lines left out: 1,996 (see --output)`. The program runs on just the same.

A runaway `write` still shows how far it got. If a run finishes, fails or runs out of fuel in the middle of a line that doesn't fit, and no earlier line was left out, the start of that line is shown. That's its longest start that's made of whole characters, has at most 80 bytes, and fits in what's left of the limit, where it takes its bytes plus one. The output then ends with `The last line is cut short (see --output)`, as in [cases/runaway_triangle.out](cases/runaway_triangle.out). If not even one character fits, the line is left out and counted.

With a high enough `--output`, a line of any length can be shown. If `write`s put more than 1,000,000 bytes on such a line, the program is run a second time to show it and the later ones. That takes time, but doesn't change the report.

### Time and memory
With the default `--output`, a program of up to 1 MB takes less than 1 GB (1,000,000,000 bytes) of resident memory, whatever its fuel and whatever it does with lists. Apart from output that's shown, longer lists don't make the average step slower. A step costs the same however long it takes, and time has no limit of its own. So to run programs that you don't trust, limit the command's time and memory yourself. A command that's ended from outside, as by `timeout` or Ctrl-C, gives no counts, and may give no report at all.

## The teaching language
A program is a list of functions, and starts at `fn main()`. Each statement has a line to itself, and `#` starts a comment.

| | |
|-|-|
| Functions | `fn name(a, b) {` … `}` |
| Statements | `let x = 1`, `x = 2`, `xs[i] = 3`, `name(1, 2)`, `print("x is", x)`, `write("*")`, `return`, `return x` |
| Choices | `if x < 1 {` … `} else if x < 2 {` … `} else {` … `}` |
| Loops | `while x < 9 {` … `}`, `for i in 0..9 {` … `}`, `for x in xs {` … `}`, with `break` and `continue` |
| Values | 64-bit whole numbers, `true`, `false`, `"text"` and lists such as `[3, 1, 2]` |
| Operators, loosest first | `or`; `and`; `not`; `==` `!=` `<` `<=` `>` `>=`; `+` `-`; `*` `/` `%`; `-x`; `xs[i]` |

`not` may follow a tighter operator, as in `true == not false`.

### Lists
    let xs = [3, 1, 2]
    let same = xs
    same[0] = "a b"
    push(xs, true)
    print(xs, len(xs), xs[1])  # ["a b", 1, 2, true] 4 1

`[3, 1, 2]` and `[]` make a new list each time. Lists are shared and never copied, so a change through one variable or parameter shows through the others. An item is any value but a list, or the error is `a list can't hold a list`.

| | |
|-|-|
| `xs[i]` | Reads an item, and can follow any value, as in `primes()[0]` |
| `xs[i] = v` | Replaces an item. Here `xs` has to be a variable |
| `len(xs)` | Gives the length |
| `push(xs, v)` | Adds at the end, and gives `nothing` |
| `pop(xs)` | Removes and gives the last item, or fails with `can't pop from an empty list` |

Positions start at 0. One that's negative or too high gives an error such as `position 3 is outside a list of length 3`. No operator takes a list, not even `==`. `--output` measures a list as `print` shows it.

`len`, `push` and `pop` cost no fuel. A function of your own replaces the one of the same name, and variables may have these names.

The operands of all these, and of a `for`, are worked out from left to right, and only then checked, in that order. Brackets count toward the limit on nesting, as parentheses do.

### `for`
    for i in 0..len(xs) {
      print(i, xs[i])
    }
    for x in xs {
      print(x)
    }

`for i in a..b` gives `i` each number from `a` up to, but not including, `b`. `for x in xs` gives `x` each item. `a`, `b` and `xs` are any expressions, and are worked out once, on entering the loop. A loop over a list goes by position, so it sees changes to that list, and ends when its next position isn't there.

The loop's variable is new, and lasts for the block. Assigning to it doesn't affect later turns. `for` and `in` are reserved words.

A `for` is rewritten, charged and counted just as a `while` is. Its line counts each look for a next value, and entering the loop is part of the first look. So a loop that runs to its end in three turns has a count of 4. [cases/sort.step](cases/sort.step) is a bubble sort, and [cases/sort.out](cases/sort.out) is its report.

### `write`
    for row in 1..4 {
      for i in 0..row {
        write("*")
      }
      print()
    }

This prints the lines `*`, `**` and `***`. `write(a, b)` works out its values and shows them just as `print` does, with one space between them, but it doesn't end the line. The next `write` or `print`, in any function, goes on with the same line, and no space is added there. So `write("a")`, `write(1, 2)` and `print("b")` make the line `a1 2b`, and a bare `print()` just ends the line. [cases/times_table.step](cases/times_table.step) lines up a times table, and [cases/times_table.out](cases/times_table.out) is its report.

A list is shown as it was at that `write`. `write()` and `write("")` add nothing and don't begin a line. Nor does a `write` add anything if the run ends while its values are being worked out. If a run finishes, fails or runs out of fuel in the middle of a line, that line is ended for it, and is shown whole if it fits in `--output`. If it doesn't, it's [cut short or left out](#long-output).

A `write` costs no fuel, and is counted as a `print` is. It's a statement, so `let x = write(1)` is reported before anything runs, with `` `write` doesn't give a value ``. It isn't a reserved word: a function of your own called `write` replaces it, and a variable may have the name.

### Memory
Unfinished calls hold at most 10,000,000 *places* in all. A call holds one place, plus the most variables that its function can have in scope at once, parameters included. A value that waits while a call runs holds one too: an earlier argument of a call, a `print` or a `write`, an earlier item in `[a, b]`, an earlier operand in `xs[i]`, `xs[i] = v` or `a..b`, or the left side of an operator other than `and` and `or`. In `xs[i] = v`, all three are operands. A call's own arguments count only as its parameters. A list is one value here, and a `for` is three variables in its block.

A call that would go above that limit isn't made, isn't counted and costs no step. The run ends at that function's `fn` line, with the error `the unfinished calls need too much memory`. But if there's no step left for that call either, the run is out of fuel.

Lists have 2,000,000 places of their own. A list takes one, plus one for each item, however many variables share it. It keeps them only while it's held by a variable in scope in some unfinished call, an unfinished `for` or an operand in use, and `pop` gives back one. Making a list or a `push` that would go above the limit ends the run at that line, with the error `the lists need too much memory`. Any other error of that operation comes first.

## What's proved, tested and measured
A promise that's *proved* has been checked by Stet's prover for every possible case. One that's *tested* has been tried on many examples.

**These promises are proved:**
- Every program ends or is stopped, and none spends more than its budget.
- A program that can end within its budget never runs out of fuel.
- Each line's count is exactly how often that line started, however the run ends.
- A student's code can't read or change the counters or the fuel. Until it's stopped, it does just what it would do without them.

The proofs are about the program once it has been read, and about the results before they're printed. They assume that the command doesn't crash or run out of memory.

**These are only tested:**
- The student's text is read correctly, and each line computes the right values.
- The report and the exit code say what really happened.
- Longer lists don't make the average step slower.
- The command doesn't crash.

**This is only measured,** by hand: a program of up to 1 MB takes less than 1 GB of memory, with the default `--output`.

The rest of this page gives the details, for someone who works on the code. `stet prove --thorough` checks the proofs, and `stet test --thorough --scripts` runs the tests.

### Proved
The proofs start from a program's *flow graph*, which has a node for each line that does something and an edge for each way on from it. Several of them compare a run with the *plain* program, which is the same graph run with no fuel checks or counters (src/plain.stet).

Fuel (src/rewriter.stet, src/machine.stet and src/main.stet):
- Reading, rewriting and running a program always end, apart from waiting for input or output.
- Every call, and every cycle inside a function, passes through a fuel check.
- Each call and each turn of a loop costs one step, and nothing else costs any.
- A run spends no more than its budget, and no line runs more times than the budget.
- A run is only out of fuel when it needs another step and has none left.
- Until it's stopped, a run does what the plain program does. It runs the same lines on the same values, produces the same output, and finishes or fails in the same way.
- A call is refused just when it would go above the limit on places. It isn't counted or charged, and no line runs after it. If there's no step left for that call, the run is out of fuel instead.

Counts (src/meter.stet, src/recovery.stet, src/rewriter.stet, src/placement.stet and src/listing.stet):
- Whatever the student's code does, each counter holds just how often its edge was taken.
- However a run ends, each line's count is how often that line started, and a `fn` line's is how often it was called.
- A program has one counter for each function and each condition, and one edge without a counter for each statement.
- The listing of the rewritten program has the student's lines in order, with every fuel check and counter that the run uses, and no others. Each is at the spot in the source that the graph gives for its edge.

Output (src/output.stet and src/main.stet):
- The lines that are chosen to be shown are the first ones. They fit in `--output`, the next wouldn't, and the rest are counted exactly. A line that's built by `write`s is measured as one line.
- A line is only cut short if it doesn't fit and no earlier one was left out. What's chosen of it isn't empty, has at most 80 bytes, and fits in `--output` along with the earlier lines.
- A `write`'s text is only saved if its line, so far, could still be shown and is within a fixed size. Otherwise, at most what's in the line's first 80 bytes is saved.

Lists (src/lists.stet and src/items.stet):
- A list takes one place, plus one for each item, and the lists never go above their limit. Making a list or a `push` is refused just when it would go above that, or would put a list in a list.
- Reading or replacing an item, `push` and `pop` give the right items and change no other list. A number is refused as a position just when it's outside the list, and a `pop` just when the list is empty.
- However a list has changed, `--output` measures it by the items that it has now.
- All lists' items are in one block of at most 5,000,100 cells, spare ones included, and at most 2,000,000 lists are on record. Moving lists in that block, or packing them into a new one, changes none of them.

### Checked on every run
The proofs rely on the graph's shape, which is checked once it's built (src/program.stet). For instance, every edge joins two nodes, only the way into a loop's body goes back, and each condition's block has a spot for a fuel check and a counter. A bug in the parser that broke the shape would make the command panic before it printed anything. Tests try every arrangement of statements in a function whose body has up to eight lines.

### Only tested
Most of these are tried on generated programs that use the whole language, against a separate interpreter that counts every line directly (src/model.tests).

Reading and running:
- The source is read into the right graph: its edges, which lines are loops, and which spot in the source each edge has.
- A `for` gets the same graph as a `while`, and a `write` is an ordinary statement, so the proofs about fuel and counts cover them.
- The numbers of counters hold for each function by itself.
- A line computes the right values, a `for` gives the right ones, and a call passes the right arguments and result. The plain program shares that code with the real run.
- A call holds just the places that [Memory](#memory) describes.
- A list keeps its places just while a variable in scope, an unfinished `for` or an operand holds it. This is compared with the interpreter at every limit below 30 places.
- Longer lists don't make steps slower. test/lists.sh prints, writes, changes, passes and loops over a list of a million items, about a million times each, within a time limit. It also has long lists moved and packed.

Output:
- Every `print` and `write` is taken into account, and a line is measured as the bytes of its text.
- A line has the text of its `write`s in order, and that text is let go once the line is shown.
- A line that's unfinished when the run ends is ended or cut short. If it's cut short, what's shown is the longest start that's allowed.
- When a program is run a second time for a very long line, the output is the same as if that line had been kept.

The report:
- The listing's rows are written as the right text. Run as it's written, that text gives the interpreter's output and counts, and its own fuel checks stop it at the same line. Its size is in proportion to the source's.
- The report has just the chosen lines of output, and the right notice of what's left out or cut short.
- The command uses the right program, budget and limits, prints each count beside the right line, and exits with the right code.
- The command doesn't panic.

### Only measured
The limits are on places, and nothing is proved about bytes of memory. `slow/memory.py tmp/main` runs programs that grow, shrink, keep and let go of lists in many orders, and then fill the calls' places. They peak at 530 to 690 MB of resident memory. The highest is 1 MB long, makes two million lists and lets them go, fills two long ones, and goes on making short ones while it fills the calls' places. More address space is reserved than is used, about 1 GB in all, so a limit on that needs room to spare.
