# stepbudget
Stops a student's endless loops, and shows how often each of their lines ran.

It rewrites a program with a fuel check at the top of each function and loop, and a few counters. A spanning tree of each function's flow graph leaves the other edges uncounted, and their totals are worked out afterward. It prints the rewritten program, runs it, and lists the counts.

    stet build
    tmp/main examples/collatz.step --fuel 1000
    tmp/main examples/runaway.step

With no file, it reads standard input. A call costs one step of fuel, and so does a turn of a loop. The budget is 1,000,000 steps unless `--fuel` gives another.

The first example prints [examples/collatz.out](examples/collatz.out). Its loop is rewritten with two counters,

    while n != 1 {
      $fuel()
      if n % 2 == 0 {
        $count[1] += 1
        n = n / 2
      } else {
        $count[2] += 1
        n = 3 * n + 1
      }
      count = count + 1
    }

and all five of its statements get counts:

    112 ##########  4 |   while n != 1 {
    111 ##########  5 |     if n % 2 == 0 {
     70 #######     6 |       n = n / 2
                    7 |     } else {
     41 ####        8 |       n = 3 * n + 1
                    9 |     }
    111 ########## 10 |     count = count + 1

A run that's stopped gets its counts too, with `>` at the line where it stopped.

| Exit code | Meaning |
|-|-|
| 0 | The program finished |
| 1 | It has a mistake, found before or while it ran |
| 2 | An option is wrong, or the program can't be read |
| 3 | It ran out of fuel |
| 4 | The report couldn't be written |

## The teaching language
A program is a list of functions, and starts at `fn main()`. Each statement has a line to itself, and `#` starts a comment.

| | |
|-|-|
| Functions | `fn name(a, b) {` … `}` |
| Statements | `let x = 1`, `x = 2`, `name(1, 2)`, `print("x is", x)`, `return`, `return x` |
| Choices | `if x < 1 {` … `} else if x < 2 {` … `} else {` … `}` |
| Loops | `while x < 9 {` … `}`, with `break` and `continue` |
| Values | 64-bit whole numbers, `true`, `false` and `"text"` |
| Operators, loosest first | `or`; `and`; `not`; `==` `!=` `<` `<=` `>` `>=`; `+` `-`; `*` `/` `%`; `-x` |

## What's proved, and what isn't
The proofs are about a program's flow graph, whatever its shape, and the machine that runs it:
- Every call, and every cycle inside a function, passes through a fuel check (src/rewriter.stet).
- Reading, rewriting and running a program always end, apart from waiting for input or output (src/main.stet).
- A run spends no more than its budget, and no line runs more times than the budget. It's out of fuel only when the whole budget is spent (src/machine.stet).
- The counts that are worked out equal those from counting each line as it starts, whether the run finishes or is stopped (src/machine.stet, src/meter.stet and src/recovery.stet).
- No edge of the tree has a counter, and whatever the student's code does, each counter holds just how often its edge was taken (src/rewriter.stet and src/meter.stet).

The compiler's privacy rules keep student code from reading the counters or the fuel: they're kept in the meter, and the module that runs a line is never given it. The proofs assume that the graph is well formed, with every edge between two of its nodes, and that's checked on every run.

These are only tested, mostly on generated programs, against a separate interpreter that counts every line directly:
- The source is read into the right graph, and computes the right values.
- Only calls and turns of loops cost fuel, and a function with n conditions gets n + 1 counters.
- The printed program is the one that runs, and each count is printed beside the right line.
