#!/usr/bin/env python3
# Measures the resident memory of programs that are written to take as much as they can. Run it by
# hand, after `stet build`:
#
#     slow/memory.py tmp/main
import os
import random
import subprocess
import sys
import tempfile
from concurrent.futures import ThreadPoolExecutor

BOUND = 1_000_000_000
NO_ROOM = "the unfinished calls need too much memory."


# Prints a program's peak, and returns whether that's within the bound and its report ends as it
# should. In the source, `;` stands for a line break.
def check(name, source, ending):
    assert len(source) <= 1_000_000
    with tempfile.NamedTemporaryFile("w") as file, tempfile.TemporaryFile("w+") as report:
        print(source.replace(";", "\n"), file=file, flush=True)
        child = subprocess.Popen([sys.argv[1], file.name, "--fuel", "1000000000"], stdout=report)
        _, _, usage = os.wait4(child.pid, 0)
        report.seek(0)
        verdict = report.read().rstrip().rpartition("\n")[2]

    peak = usage.ru_maxrss * (1 if sys.platform == "darwin" else 1024)
    is_right = peak < BOUND and verdict.endswith(ending)
    print(f"{'ok' if is_right else 'FAILED'}: {name} took {peak:,} bytes. {verdict}", flush=True)
    return is_right


# Keeps a few short lists from among many, for 13 lengths in turn, and then fills the calls' places.
def scattered():
    ps = [f"p{i}" for i in range(16000)]
    kept, turned = ",".join(ps), ",".join(ps[80:] + ps[:80])
    fill = "".join(
        "".join(f"let a{q}_{j}=m(c,n,{j + 1});" for j in range(64)) + f"shape(p{q},c);"
        for q in range(80)
    )
    lets = "".join(f"let {p}=[];" for p in ps)
    vs = "".join(f"let v{i}=0;" for i in range(98))
    return f"""fn main() {{;phase([2,3,4,5,6,7,8,10,12,14,16,20,24],0,1990000);}}
fn shape(xs,c) {{;for i in 0..2*c+2 {{;push(xs,0);}};while len(xs)>c {{;pop(xs);}}
push(xs,0);while len(xs)>(c+1)/2 {{;pop(xs);}};return xs;}}
fn m(c,n,j) {{;if j<n {{;return shape([],c);}};}}
fn g(d,c,n,{kept}) {{;{fill}if d>1 {{;g(d-1,c,n,{turned});}};}}
fn phase(cs,at,free) {{;{lets}let each=16000*((cs[at]+1)/2+1);g(200,cs[at],free/each,{kept})
if at+1<len(cs) {{;phase(cs,at+1,free-each);}} else {{;vals(94000);bare();}};}}
fn vals(n) {{;{vs}if n>0 {{;vals(n-1);}};}}
fn bare() {{;bare();}}"""


# Draws a program that fills the lists' places again and again, in a different way each time, and
# keeps some of its lists from each turn. Then it fills the calls' places, and goes on making lists.
def drawn(seed):
    rng = random.Random(seed)
    free, turns = 1_999_000, []
    for length in rng.sample(range(2, 23), 14):
        # Each list grows and shrinks to these lengths in turn. Most stop just short of a doubling
        # or a halving, which leaves the most room unused.
        lengths = [2 * length + rng.choice([2, 2, 3, 3, 9]), length, length + rng.randint(1, 2)]
        lengths.append(lengths[-1] // 2 + rng.choice([-1, 0, 0, 0, 0, 0, 0, 1]))
        each = 16000 * (lengths[-1] + 1)
        turns.append(f"scatter({lengths},{free // each},{len(turns) + 1})")
        free -= each
        if rng.random() < 0.3:
            lengths = [rng.randint(0, 9), rng.choice([0, 0, 1, 3])]
            turns.append(f"crowd({lengths},{free // (lengths[-1] + 1)});turn({len(turns) + 1})")
        if rng.random() < 0.3:
            kept = rng.randint(0, 2000)
            turns.append(f"weave({free},{rng.randint(1, 5)},{kept},{len(turns) + 1})")
            free -= kept + 2
    turns.append(f"weave({free},{rng.randint(1, 5)},{free * 4 // 5},{len(turns) + 1})")

    # A few lists are kept from among as many as fit. The language has no list of lists, so they're
    # passed as parameters, and each call shapes the next 80.
    ps = [f"p{i}" for i in range(16000)]
    kept, turned = ",".join(ps), ",".join(ps[80:] + ps[:80])
    among = "".join(
        "".join(f"let a{q}_{j}=some(ls,n,{j + 1});" for j in range(64)) + f"shape(p{q},ls);"
        for q in range(80)
    )
    choices = "".join(f"if at=={at} {{;{turn};}};" for at, turn in enumerate(turns))
    return f"""fn main() {{;crowd([0],{rng.choice([0, 1_999_000])});turn(0);}}
fn turn(at) {{;{choices}values(94000);bare();}}
fn shape(xs,ls) {{;for l in ls {{;while len(xs)<l {{;push(xs,0);}}
while len(xs)>l {{;pop(xs);}};}};return xs;}}
fn some(ls,n,j) {{;if j<n {{;return shape([],ls);}};}}
fn among(d,ls,n,{kept}) {{;{among}if d>1 {{;among(d-1,ls,n,{turned});}};}}
fn scatter(ls,n,next) {{;{"".join(f"let {p}=[];" for p in ps)}among(200,ls,n,{kept});turn(next);}}
fn crowd(ls,n) {{;if n>0 {{;let xs=shape([],ls);crowd(ls,n-1);}};}}
fn weave(places,every,kept,next) {{;let xs=[];let ys=[]
for i in 0..places {{;if i%(every+1)==0 {{;push(xs,i);}} else {{;push(ys,i);}};}}
shape(ys,[kept/2]);shape(xs,[kept/2]);turn(next);}}
fn values(n) {{;{"".join(f"let v{i}=0;" for i in range(98))}if n>0 {{;values(n-1);}};}}
fn bare() {{;len([1,2,3]);bare();}}"""


# Has as many lists on record and as large a block as can be, and packs them while the calls fill
# their places. The rest of its 1 MB is lines that never run.
def largest(filler):
    source = f"""fn main() {{;crowd(1999000);let xs=[];let ys=[]
for i in 0..999000 {{;push(xs,i);push(ys,i);}};values(94000);bare();}}
fn crowd(n) {{;let xs=[];if n>0 {{;crowd(n-1);}};}}
fn values(n) {{;{"".join(f"let v{i}=0;" for i in range(98))}if n>0 {{;values(n-1);}};}}
fn bare() {{;len([1,2,3,4,5]);bare();}}
fn f() {{;let x=0;"""
    return source + filler * ((999_990 - len(source)) // len(filler)) + "}"


ending = f"Error at line 21340, after 152,816,549 of 1,000,000,000 steps: {NO_ROOM}"
programs = [("scattered lists", scattered(), ending)]
programs += [(f"lines of `{line}`", largest(line), NO_ROOM) for line in ["x=1;", "if x{;};"]]
programs += [(f"seed {seed}", drawn(seed), NO_ROOM) for seed in range(7)]
with ThreadPoolExecutor(4) as pool:
    sys.exit(0 if all(list(pool.map(lambda program: check(*program), programs))) else 1)
