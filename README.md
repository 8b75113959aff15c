# stepbudget
Stops a student's endless loops, and shows how often each of their lines ran.

It rewrites a program with a fuel check at the top of each function and loop, and a few counters. A spanning tree of each function's flow graph leaves the other edges uncounted, and their totals are worked out afterward. It prints the rewritten program, runs it, and lists the counts.

    stet build
    tmp/main examples/collatz.step --fuel 1000
    tmp/main examples/runaway.step

With no file, it reads standard input. A call costs one step of fuel, and so does a turn of a loop. The budget is 1,000,000 steps unless `--fuel` gives another.

At most 100,000 bytes of the program's output are shown, unless `--output` gives another limit. A line takes its UTF-8 bytes, plus one, however many `write`s it was built from. The first line that doesn't fit is left out, with every later one, and the output then ends with a line such as `Lines left out: 1,996 (see --output)`. The program runs on just the same.

A runaway `write` still shows how far it got. If a run finishes, fails or runs out of fuel in the middle of a line that doesn't fit, and no earlier line was left out, the start of that line is shown. That's its longest start that's made of whole characters, has at most 80 bytes, and fits in what's left of the limit, where it takes its bytes plus one. The output then ends with `The last line is cut short (see --output)`, as in [cases/runaway_triangle.out](cases/runaway_triangle.out). If not even one character fits, the line is left out and counted.

The first example prints [examples/collatz.out](examples/collatz.out). Its loop is rewritten with two counters,

    while n != 1 {
      $fuel()
      if n % 2 == 0 {
        $count[1] += 1
        n = n / 2
      } else {
        $count[2] += 1
        n = 3 * n + 1
      }
      count = count + 1
    }

and all five of its statements get counts:

    112 ##########  4 |   while n != 1 {
    111 ##########  5 |     if n % 2 == 0 {
     70 #######     6 |       n = n / 2
                    7 |     } else {
     41 ####        8 |       n = 3 * n + 1
                    9 |     }
    111 ########## 10 |     count = count + 1

A run that's stopped gets its counts too, with `>` at the line where it stopped.

| Exit code | Meaning |
|-|-|
| 0 | The program finished |
| 1 | It has a mistake, found before or while it ran |
| 2 | An option is wrong, or the program can't be read |
| 3 | It ran out of fuel |
| 4 | The report couldn't be written |
| 102 | Memory ran out, so there are no counts |

With the default `--output`, a program of up to 1 MB takes less than 1 GB (1,000,000,000 bytes) of resident memory, whatever its fuel and whatever it does with lists. Apart from output that's shown, longer lists don't make the average step slower. A step costs the same however long it takes, and time has no limit of its own. So to run programs that you don't trust, limit the command's time and memory yourself. A command that's ended from outside, as by `timeout` or Ctrl-C, gives no counts, and may give no report at all.

## The teaching language
A program is a list of functions, and starts at `fn main()`. Each statement has a line to itself, and `#` starts a comment.

| | |
|-|-|
| Functions | `fn name(a, b) {` … `}` |
| Statements | `let x = 1`, `x = 2`, `xs[i] = 3`, `name(1, 2)`, `print("x is", x)`, `write("*")`, `return`, `return x` |
| Choices | `if x < 1 {` … `} else if x < 2 {` … `} else {` … `}` |
| Loops | `while x < 9 {` … `}`, `for i in 0..9 {` … `}`, `for x in xs {` … `}`, with `break` and `continue` |
| Values | 64-bit whole numbers, `true`, `false`, `"text"` and lists such as `[3, 1, 2]` |
| Operators, loosest first | `or`; `and`; `not`; `==` `!=` `<` `<=` `>` `>=`; `+` `-`; `*` `/` `%`; `-x`; `xs[i]` |

`not` may follow a tighter operator, as in `true == not false`.

### Lists
    let xs = [3, 1, 2]
    let same = xs
    same[0] = "a b"
    push(xs, true)
    print(xs, len(xs), xs[1])  # ["a b", 1, 2, true] 4 1

`[3, 1, 2]` and `[]` make a new list each time. Lists are shared and never copied, so a change through one variable or parameter shows through the others. An item is any value but a list, or the error is `a list can't hold a list`.

| | |
|-|-|
| `xs[i]` | Reads an item, and can follow any value, as in `primes()[0]` |
| `xs[i] = v` | Replaces an item. Here `xs` has to be a variable |
| `len(xs)` | Gives the length |
| `push(xs, v)` | Adds at the end, and gives `nothing` |
| `pop(xs)` | Removes and gives the last item, or fails with `can't pop from an empty list` |

Positions start at 0. One that's negative or too high gives an error such as `position 3 is outside a list of length 3`. No operator takes a list, not even `==`. `--output` measures a list as `print` shows it.

`len`, `push` and `pop` cost no fuel. A function of your own replaces the one of the same name, and variables may have these names.

Operands are worked out from left to right, and only then checked, in that order. Brackets count toward the limit on nesting, as parentheses do.

### `for`
    for i in 0..len(xs) {
      print(i, xs[i])
    }
    for x in xs {
      print(x)
    }

`for i in a..b` gives `i` each number from `a` up to, but not including, `b`. `for x in xs` gives `x` each item. `a`, `b` and `xs` are any expressions, and are worked out once, on entering the loop. A loop over a list goes by position, so it sees changes to that list, and ends when its next position isn't there.

The loop's variable is new, and lasts for the block. Assigning to it doesn't affect later turns. `for` and `in` are reserved words.

A `for` is rewritten, charged and counted just as a `while` is. Its line counts each look for a next value, so a loop that runs to its end in three turns has a count of 4. [cases/sort.step](cases/sort.step) is a bubble sort, and [cases/sort.out](cases/sort.out) is its report.

### `write`
    for row in 1..4 {
      for i in 0..row {
        write("*")
      }
      print()
    }

This prints the lines `*`, `**` and `***`. `write(a, b)` works out its values and shows them just as `print` does, with one space between them, but it doesn't end the line. The next `write` or `print`, in any function, goes on with the same line, and no space is added there. So `write("a")`, `write(1, 2)` and `print("b")` make the line `a1 2b`, and a bare `print()` just ends the line. [cases/times_table.step](cases/times_table.step) lines up a times table, and [cases/times_table.out](cases/times_table.out) is its report.

A list is shown as it was at that `write`. `write()` and `write("")` add nothing and don't begin a line. Nor does a `write` add anything if the run ends while its values are being worked out. If a run finishes, fails or runs out of fuel in the middle of a line, that line is ended for it, and is shown whole if it fits in `--output`. If it doesn't, it's cut short or left out, as above.

A `write` costs no fuel, and is counted as a `print` is. It's a statement, so `let x = write(1)` is reported before anything runs, with `` `write` doesn't give a value ``. It isn't a reserved word: a function of your own called `write` replaces it, and a variable may have the name.

### Memory
Unfinished calls hold at most 10,000,000 *places* in all, and a call that would go above that ends the run with an error. A call holds one place, plus the most variables that its function can have in scope at once, parameters included. A value that waits while a call runs holds one too: an earlier argument of a call, a `print` or a `write`, an earlier item in `[a, b]`, an earlier operand in `xs[i]`, `xs[i] = v` or `a..b`, or the left side of an operator other than `and` and `or`. A call's own arguments count only as its parameters. A list is one value here, and a `for` is three variables in its block.

Lists have 2,000,000 places of their own. A list takes one, plus one for each item, however many variables share it. It keeps them only while it's held by a variable in scope in some unfinished call, an unfinished `for` or an operand in use, and `pop` gives back one. Making a list or a `push` that would go above the limit ends the run at that line, with the error `the lists need too much memory`. Any other error of that operation comes first.

## What's proved, and what isn't
The proofs start from a program's flow graph, which has a node for each line that does something and an edge for each way on from it. That the source is read into the right graph is only tested, and so is the text of the report. Several proofs compare a run with the *plain* program, which is the same graph run with no fuel checks or counters (src/plain.stet). They all assume that the command doesn't panic or run out of memory.

**Proved**
- Reading, rewriting and running a program always end, apart from waiting for input or output (src/main.stet). Every call, and every cycle inside a function, passes through a fuel check (src/rewriter.stet).
- A run spends no more than its budget, and no line runs more times than the budget (src/machine.stet).
- Each call and each turn of a loop costs one step, and nothing else costs any. A run is only out of fuel when it needs another step and has none left, so a program that can end within its budget is never stopped (src/rewriter.stet and src/machine.stet).
- Until it's stopped, a run does what the plain program does. It runs the same lines on the same values, produces the same output, and finishes or fails in the same way. So none of those depends on the fuel or the counters (src/machine.stet and src/main.stet).
- However a run ends, each line's count is how often that line started, and a `fn` line's is how often it was called (src/machine.stet, src/meter.stet and src/recovery.stet).
- A call is refused just when it would go above the limit on places. It isn't counted or charged, and no line runs after it. If there's no step left for that call, the run is out of fuel instead (src/machine.stet and src/plain.stet).
- The lines of output that are chosen to be shown are the first ones: they fit in `--output`, the next wouldn't, and the rest are counted exactly. A line that's built by `write`s is measured as one line. That every `print` and `write` is taken into account, and that the report has just the chosen lines, is only tested (src/output.stet and src/main.stet).
- A line is only cut short if it doesn't fit and no earlier one was left out. What's chosen of it isn't empty, has at most 80 bytes, and fits in `--output` along with the earlier lines. That it's the longest such start of the line, and that the report has it and the notice, is only tested (src/output.stet).
- A `write`'s text is only saved if its line, so far, could still be shown and is within a fixed size. Otherwise, at most what's in the line's first 80 bytes is saved. That the text is let go once the line is shown is only tested (src/output.stet).
- A list takes one place, plus one for each item, and the lists never go above their limit. Making a list or a `push` is refused just when it would go above that, or would put a list in a list. That a list gives back its places at the right time is only tested (src/lists.stet).
- Reading or replacing an item, `push` and `pop` give the right items and change no other list. A number is refused as a position just when it's outside the list, and a `pop` just when the list is empty. However a list has changed, `--output` measures it by the items that it has now (src/lists.stet and src/items.stet).
- However lists are made, grown, shrunk and let go, all of their items are in one block of at most 5,000,100 cells, spare ones included, and at most 2,000,000 lists are on record. Moving lists in that block, or packing them into a new one, changes none of them (src/items.stet and src/lists.stet).
- Whatever the student's code does, each counter holds just how often its edge was taken (src/meter.stet).
- A program has one counter for each function and each condition, and one edge without a counter for each statement (src/rewriter.stet).
- The listing of the rewritten program has the student's lines in order, with every fuel check and counter that the run uses, and no others. Each is at the spot in the source that the graph gives for its edge (src/placement.stet and src/listing.stet).

**Checked on every run.** The proofs rely on the graph's shape, which is checked once it's built (src/program.stet). For instance, every edge joins two nodes, only the way into a loop's body goes back, and each condition's block has a spot for a fuel check and a counter. A bug in the parser that broke the shape would make the command panic before it printed anything. Tests try every arrangement of statements in a function whose body has up to eight lines.

**Only tested,** mostly on generated programs that use the whole language, against a separate interpreter that counts every line directly:
- The source is read into the right graph: its edges, which lines are loops, and which spot in the source each edge has. A `for` gets the same graph as a `while`, so the proofs about fuel and counts cover both.
- A `write` is read as an ordinary statement, so the proofs about fuel and counts cover it. A line has the text of its `write`s in order, and is ended or cut short when the run ends.
- If `write`s put more than 1,000,000 bytes on a line that's to be shown, the program is run a second time to write that line and the later ones. The output is the same as if it had been kept.
- A line computes the right values, a `for` gives the right ones, and a call passes the right arguments and result. The plain program shares that code with the real run.
- A call holds just the places that [Memory](#memory) describes, and a line of output is measured as the bytes of its text.
- A list keeps its places just while a variable in scope, an unfinished `for` or an operand holds it. This is compared with the interpreter at every limit below 30 places.
- Longer lists don't make steps slower. test/lists.sh prints, writes, changes, passes and loops over a list of a million items, about a million times each, within a time limit. It also has long lists moved and packed.
- The numbers of counters hold for each function by itself.
- The listing's rows are written as the right text. Run as it's written, that text gives the interpreter's output and counts, and its own fuel checks stop it at the same line. Its size is in proportion to the source's.
- The command uses the right program, budget and limits, prints each chosen line of output and the number left out, prints each count beside the right line, and exits with the right code.
- The command doesn't panic.

**Only measured,** by hand: memory. The limits are on places, and nothing is proved about bytes. `slow/memory.py tmp/main` runs programs that grow, shrink, keep and let go of lists in many orders, and then fill the calls' places. They peak at 530 to 690 MB of resident memory. The highest is 1 MB long, makes two million lists and lets them go, fills two long ones, and goes on making short ones while it fills the calls' places. More address space is reserved than is used, about 1 GB in all, so a limit on that needs room to spare.
