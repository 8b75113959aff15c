# Reviews

## 2027-01-07, at 32748d7 (`write`)
One bug was found.

### Bug: a program can make the command take more than 1 GB
**Input.** Save what this Python script prints as `scattered.step` (623,415 bytes), and run `tmp/main scattered.step --fuel 1000000000`. It takes about 20 seconds. The program makes many short lists of one length, keeps a few from among them and lets the others go. It does that for 13 lengths, and then fills the calls' places.

```python
ps = [f"p{i}" for i in range(16000)]
P, turned = ",".join(ps), ",".join(ps[80:] + ps[:80])
fill = "".join("".join(f"let a{q}_{j}=m(c,n,{j+1});" for j in range(64)) + f"shape(p{q},c);" for q in range(80))
lets = "".join(f"let {p}=[];" for p in ps)
vs = "".join(f"let v{i}=0;" for i in range(98))
print(f"""fn main() {{;phase([2,3,4,5,6,7,8,10,12,14,16,20,24],0,1990000);}}
fn shape(xs,c) {{;for i in 0..2*c+2 {{;push(xs,0);}};while len(xs)>c {{;pop(xs);}}
push(xs,0);while len(xs)>(c+1)/2 {{;pop(xs);}};return xs;}}
fn m(c,n,j) {{;if j<n {{;return shape([],c);}};}}
fn g(d,c,n,{P}) {{;{fill}if d>1 {{;g(d-1,c,n,{turned});}};}}
fn phase(cs,at,free) {{;{lets}let each=16000*((cs[at]+1)/2+1);g(200,cs[at],free/each,{P})
if at+1<len(cs) {{;phase(cs,at+1,free-each);}} else {{;vals(94000);bare();}};}}
fn vals(n) {{;{vs}if n>0 {{;vals(n-1);}};}}
fn bare() {{;bare();}}""".replace(";", "\n"))
```

**Right answer.** The report, using less than 1 GB. README.md and rule 8 of NOTES.md promise that for a program of up to 1 MB with the default `--output`, "whatever its fuel and whatever it does with lists". This one never goes above the lists' limit.

**What it did.** Resident memory peaked at 1,294,456 KiB (1.33 GB), on each of two runs. The run ended with `the unfinished calls need too much memory`, as it should. Without the 80 lines that start with `shape(p`, the peak is 430,516 KiB. It takes a program that's written for the purpose, and high fuel: with the default budget, this one stops at 25 MB.

### For the owner to decide
- **Should a runaway `write` show the start of its line?** With the default options, `write("*")` inside `while true` shows only `Lines left out: 1 (see --output)`, and no stars. NOTES.md says so, since a line is shown whole or not at all. But the ticket wants the line shown "so that the student sees how far they got", and an inner loop that never ends is a likely mistake in the triangle exercise.
- **Should time have a limit?** README.md says that it has none. An endless loop around `x = 1+1+…+1` takes 9 seconds to use the default budget with 1,000 terms. With 100,000 terms (200 KB), 1,000 steps took a second, so the default budget would take about a quarter of an hour.

### Tried, with nothing wrong
- 30,000 random programs against a new interpreter in Python, at small limits on fuel and output. Their output, counts, steps, stopping lines and exit codes all matched. They used lists, both loops, recursion, `write` and run-time errors.
- Odd text: a byte-order mark, CRLF, a lone CR, control characters, emoji and text that isn't UTF-8. Also the ends of the 64-bit range, nesting at 499 and 500 levels, and `write` as a value and as a variable.
- The ends of both options' ranges, a folder, a missing file, a link, and a report piped back in. Running out of memory exits with 102.
- A 23 MB line built by `write`s, with later lines that fit and that don't, which needs the second run.
- Programs of nearly 1 MB with one long line, only blank lines, 60,000 loops in a row, 30,000 nested ones or 120,000 parameters. Each took under a second.

## 2027-01-07, at a8aa129 (second review)
No new bug was found. The one above is still open: its program peaked at 1,264 MiB again.

### For the owner to decide
- **Should a run that's ended from outside still give a report?** README.md says to limit the command's time yourself, but that loses the counts, and can lose the whole report. Take a `main` that prints `hi` and then has an empty `while true`. `timeout 2 tmp/main loop.step --fuel 100000000000 > report` leaves an empty file, and so does Ctrl-C's signal. A terminal shows the listing and `hi`, but no counts. This bears on the question about time above, though the ticket in 509fd37 has already said that time gets no limit of its own.

### Tried, with nothing wrong
- 60,000 random programs, each with a token or a line or two changed, or cut short, against a new parser and interpreter in Python. About 46,000 were refused, at the expected line, and none panicked. The other 14,000 got the right output, counts and verdict, and their listings ran the same way as written. The one difference is harmless: `not` is accepted after a tighter operator, as in `true == not false`.
- The real limits, through the built command. 2,000 random programs ran with the lists' 2,000,000 places nearly full, and 3,000 with the calls' 10,000,000. Most had just enough room, or one place too few. Each finished or stopped at the right line, with the right counts.
- "A program that ran before gets the same report": 10,000 programs, many with a function or a variable called `write`, against a build from before the ticket. The reports were the same, byte for byte.
- Every Unicode character in a printed text. Only those in NOTES.md are replaced, and 128 private-use ones from U+10FE80. Also a pasted no-break space, curly quotes, and `#` inside a text.
- Input from a named pipe, a pipe that pauses for 12 seconds, `/dev/stdin`, a chain of links and oddly named files. Also closed input and output, a full disk, and a report that's added to its own source.
- Hidden loops and memory: a long list that's changed and written during the second run, `push` and `pop` at the length where a list shrinks, and many lists that are grown, emptied and kept. Programs that simply fill both limits still get their reports with 1 GB of address space.
- Programs of nearly 1 MB with 40,000 nested `for`s, 14,000 `break`s past 30,000 variables, 140,000 `return`s in a row, or one long run of brackets, signs or digits. Each took under a second.

## Since then
The bug is fixed, and its program is in slow/memory.py. The owner has decided the other points, and README.md and NOTES.md have those rules.
