# Reviews

## 2027-01-07, at 32748d7 (`write`)
One bug was found.

### Bug: a program can make the command take more than 1 GB
**Input.** Save what this Python script prints as `scattered.step` (623,415 bytes), and run `tmp/main scattered.step --fuel 1000000000`. It takes about 20 seconds. The program makes many short lists of one length, keeps a few from among them and lets the others go. It does that for 13 lengths, and then fills the calls' places.

```python
ps = [f"p{i}" for i in range(16000)]
P, turned = ",".join(ps), ",".join(ps[80:] + ps[:80])
fill = "".join("".join(f"let a{q}_{j}=m(c,n,{j+1});" for j in range(64)) + f"shape(p{q},c);" for q in range(80))
lets = "".join(f"let {p}=[];" for p in ps)
vs = "".join(f"let v{i}=0;" for i in range(98))
print(f"""fn main() {{;phase([2,3,4,5,6,7,8,10,12,14,16,20,24],0,1990000);}}
fn shape(xs,c) {{;for i in 0..2*c+2 {{;push(xs,0);}};while len(xs)>c {{;pop(xs);}}
push(xs,0);while len(xs)>(c+1)/2 {{;pop(xs);}};return xs;}}
fn m(c,n,j) {{;if j<n {{;return shape([],c);}};}}
fn g(d,c,n,{P}) {{;{fill}if d>1 {{;g(d-1,c,n,{turned});}};}}
fn phase(cs,at,free) {{;{lets}let each=16000*((cs[at]+1)/2+1);g(200,cs[at],free/each,{P})
if at+1<len(cs) {{;phase(cs,at+1,free-each);}} else {{;vals(94000);bare();}};}}
fn vals(n) {{;{vs}if n>0 {{;vals(n-1);}};}}
fn bare() {{;bare();}}""".replace(";", "\n"))
```

**Right answer.** The report, using less than 1 GB. README.md and rule 8 of NOTES.md promise that for a program of up to 1 MB with the default `--output`, "whatever its fuel and whatever it does with lists". This one never goes above the lists' limit.

**What it did.** Resident memory peaked at 1,294,456 KiB (1.33 GB), on each of two runs. The run ended with `the unfinished calls need too much memory`, as it should. Without the 80 lines that start with `shape(p`, the peak is 430,516 KiB. It takes a program that's written for the purpose, and high fuel: with the default budget, this one stops at 25 MB.

### For the owner to decide
- **Should a runaway `write` show the start of its line?** With the default options, `write("*")` inside `while true` shows only `Lines left out: 1 (see --output)`, and no stars. NOTES.md says so, since a line is shown whole or not at all. But the ticket wants the line shown "so that the student sees how far they got", and an inner loop that never ends is a likely mistake in the triangle exercise.
- **Should time have a limit?** README.md says that it has none. An endless loop around `x = 1+1+…+1` takes 9 seconds to use the default budget with 1,000 terms. With 100,000 terms (200 KB), 1,000 steps took a second, so the default budget would take about a quarter of an hour.

### Tried, with nothing wrong
- 30,000 random programs against a new interpreter in Python, at small limits on fuel and output. Their output, counts, steps, stopping lines and exit codes all matched. They used lists, both loops, recursion, `write` and run-time errors.
- Odd text: a byte-order mark, CRLF, a lone CR, control characters, emoji and text that isn't UTF-8. Also the ends of the 64-bit range, nesting at 499 and 500 levels, and `write` as a value and as a variable.
- The ends of both options' ranges, a folder, a missing file, a link, and a report piped back in. Running out of memory exits with 102.
- A 23 MB line built by `write`s, with later lines that fit and that don't, which needs the second run.
- Programs of nearly 1 MB with one long line, only blank lines, 60,000 loops in a row, 30,000 nested ones or 120,000 parameters. Each took under a second.
