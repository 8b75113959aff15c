#!/usr/bin/env python3
# Measures the resident memory of programs that are written to take as much as they can. Run it by
# hand, after `stet build`:
#
#     slow/memory.py tmp/main
import os
import random
import subprocess
import sys
import tempfile
from concurrent.futures import ThreadPoolExecutor

BOUND = 1_000_000_000
NO_ROOM = "the unfinished calls need too much memory."
KEPT = 16000  # How many lists `keep_a_few` keeps.


# Prints a program's peak, and returns whether that's within the bound and its report ends as it
# should. In the source, `;` stands for a line break.
def check(name, source, ending):
    assert len(source) <= 1_000_000
    with tempfile.NamedTemporaryFile("w") as file, tempfile.TemporaryFile("w+") as report:
        print(source.replace(";", "\n"), file=file, flush=True)
        child = subprocess.Popen([sys.argv[1], file.name, "--fuel", "1000000000"], stdout=report)
        _, _, usage = os.wait4(child.pid, 0)
        report.seek(0)
        verdict = report.read().rstrip().rpartition("\n")[2]

    peak = usage.ru_maxrss * (1 if sys.platform == "darwin" else 1024)
    is_right = peak < BOUND and verdict.endswith(ending)
    print(f"{'ok' if is_right else 'FAILED'}: {name} took {peak:,} bytes. {verdict}", flush=True)
    return is_right


# Keeps a few lists from among many others that are made between them and then let go. The language
# has no list of lists, so the kept ones are passed as parameters. Each of 200 nested calls shapes
# the next 80 of them, and before each one it makes n - 1 others, up to 64.
#
# Returns the statements that do this, and the functions that they call. The program has to have a
# function `shape(xs,how)` that returns `xs`. Both parameters are expressions in that program.
def keep_a_few(how, n):
    names = [f"p{i}" for i in range(KEPT)]
    kept, turned = ",".join(names), ",".join(names[80:] + names[:80])
    shapes = "".join(
        "".join(f"let a{q}_{j}=some(how,n,{j + 1});" for j in range(64)) + f"shape(p{q},how);"
        for q in range(80)
    )
    statements = "".join(f"let {name}=[];" for name in names) + f"among(200,{how},{n},{kept})"
    functions = f"""fn some(how,n,j) {{;if j<n {{;return shape([],how);}};}}
fn among(d,how,n,{kept}) {{;{shapes}if d>1 {{;among(d-1,how,n,{turned});}};}}"""
    return statements, functions


# A function that fills most of the calls' places with variables, when it's called with 94,000.
def values():
    lets = "".join(f"let v{i}=0;" for i in range(98))
    return f"fn values(n) {{;{lets}if n>0 {{;values(n-1);}};}}"


# Keeps a few short lists from among many, for 13 lengths in turn, and then fills the calls' places.
def scattered():
    keep, functions = keep_a_few("cs[at]", "free/each")
    return f"""fn main() {{;phase([2,3,4,5,6,7,8,10,12,14,16,20,24],0,1990000);}}
fn shape(xs,c) {{;for i in 0..2*c+2 {{;push(xs,0);}};while len(xs)>c {{;pop(xs);}}
push(xs,0);while len(xs)>(c+1)/2 {{;pop(xs);}};return xs;}}
{functions}
fn phase(cs,at,free) {{;let each={KEPT}*((cs[at]+1)/2+1);{keep}
if at+1<len(cs) {{;phase(cs,at+1,free-each);}} else {{;values(94000);bare();}};}}
{values()}
fn bare() {{;bare();}}"""


# Draws a program that fills the lists' places again and again, in a different way each time, and
# keeps some of its lists from each turn. Then it fills the calls' places, and goes on making lists.
def drawn(seed):
    rng = random.Random(seed)
    free, turns = 1_999_000, []
    for length in rng.sample(range(2, 23), 14):
        # Each list grows and shrinks to these lengths in turn. It ends at about a quarter of the
        # first, and so leaves most of its room in the block unused until the lists are packed.
        lengths = [2 * length + rng.choice([2, 2, 3, 3, 9]), length, length + rng.randint(1, 2)]
        lengths.append(lengths[-1] // 2 + rng.choice([-1, 0, 0, 0, 0, 0, 0, 1]))
        each = KEPT * (lengths[-1] + 1)
        turns.append(f"scatter({lengths},{free // each},{len(turns) + 1})")
        free -= each
        if rng.random() < 0.3:
            lengths = [rng.randint(0, 9), rng.choice([0, 0, 1, 3])]
            turns.append(f"crowd({lengths},{free // (lengths[-1] + 1)});turn({len(turns) + 1})")
        if rng.random() < 0.3:
            kept = rng.randint(0, 2000)
            turns.append(f"weave({free},{rng.randint(1, 5)},{kept},{len(turns) + 1})")
            free -= kept + 2
    turns.append(f"weave({free},{rng.randint(1, 5)},{free * 4 // 5},{len(turns) + 1})")

    keep, functions = keep_a_few("ls", "n")
    choices = "".join(f"if at=={at} {{;{turn};}};" for at, turn in enumerate(turns))
    return f"""fn main() {{;crowd([0],{rng.choice([0, 1_999_000])});turn(0);}}
fn turn(at) {{;{choices}values(94000);bare();}}
fn shape(xs,ls) {{;for l in ls {{;while len(xs)<l {{;push(xs,0);}}
while len(xs)>l {{;pop(xs);}};}};return xs;}}
{functions}
fn scatter(ls,n,next) {{;{keep};turn(next);}}
fn crowd(ls,n) {{;if n>0 {{;let xs=shape([],ls);crowd(ls,n-1);}};}}
fn weave(places,every,kept,next) {{;let xs=[];let ys=[]
for i in 0..places {{;if i%(every+1)==0 {{;push(xs,i);}} else {{;push(ys,i);}};}}
shape(ys,[kept/2]);shape(xs,[kept/2]);turn(next);}}
{values()}
fn bare() {{;len([1,2,3]);bare();}}"""


# Has as many lists on record and as large a block as can be, and packs them while the calls fill
# their places. The rest of its 1 MB is lines that never run.
def largest(filler):
    source = f"""fn main() {{;crowd(1999000);let xs=[];let ys=[]
for i in 0..999000 {{;push(xs,i);push(ys,i);}};values(94000);bare();}}
fn crowd(n) {{;let xs=[];if n>0 {{;crowd(n-1);}};}}
{values()}
fn bare() {{;len([1,2,3,4,5]);bare();}}
fn f() {{;let x=0;"""
    return source + filler * ((999_990 - len(source)) // len(filler)) + "}"


ending = f"Error at line 21340, after 152,816,549 of 1,000,000,000 steps: {NO_ROOM}"
programs = [("scattered lists", scattered(), ending)]
programs += [(f"lines of `{line}`", largest(line), NO_ROOM) for line in ["x=1;", "if x{;};"]]
programs += [(f"seed {seed}", drawn(seed), NO_ROOM) for seed in range(7)]
with ThreadPoolExecutor(4) as pool:
    sys.exit(0 if all(list(pool.map(lambda program: check(*program), programs))) else 1)
