#!/usr/bin/env python3
# Measures the resident memory of programs that are written to take as much as they can. Run it by
# hand, after `stet build`:
#
#     slow/memory.py tmp/main
import os
import subprocess
import sys
import tempfile

BOUND = 1_000_000_000
NO_ROOM = "the unfinished calls need too much memory."


# Prints a program's peak, and returns whether that's within the bound and its report ends as it
# should. In the source, `;` stands for a line break.
def check(name, source, ending):
    assert len(source) <= 1_000_000
    with tempfile.NamedTemporaryFile("w") as file, tempfile.TemporaryFile("w+") as report:
        print(source.replace(";", "\n"), file=file, flush=True)
        child = subprocess.Popen([sys.argv[1], file.name, "--fuel", "1000000000"], stdout=report)
        _, _, usage = os.wait4(child.pid, 0)
        report.seek(0)
        verdict = report.read().rstrip().rpartition("\n")[2]

    peak = usage.ru_maxrss * (1 if sys.platform == "darwin" else 1024)
    is_right = peak < BOUND and verdict.endswith(ending)
    print(f"{'ok' if is_right else 'FAILED'}: {name} took {peak:,} bytes. {verdict}", flush=True)
    return is_right


# Keeps a few short lists from among many, for 13 lengths in turn, and then fills the calls' places.
def scattered():
    ps = [f"p{i}" for i in range(16000)]
    kept, turned = ",".join(ps), ",".join(ps[80:] + ps[:80])
    fill = "".join(
        "".join(f"let a{q}_{j}=m(c,n,{j + 1});" for j in range(64)) + f"shape(p{q},c);"
        for q in range(80)
    )
    lets = "".join(f"let {p}=[];" for p in ps)
    vs = "".join(f"let v{i}=0;" for i in range(98))
    return f"""fn main() {{;phase([2,3,4,5,6,7,8,10,12,14,16,20,24],0,1990000);}}
fn shape(xs,c) {{;for i in 0..2*c+2 {{;push(xs,0);}};while len(xs)>c {{;pop(xs);}}
push(xs,0);while len(xs)>(c+1)/2 {{;pop(xs);}};return xs;}}
fn m(c,n,j) {{;if j<n {{;return shape([],c);}};}}
fn g(d,c,n,{kept}) {{;{fill}if d>1 {{;g(d-1,c,n,{turned});}};}}
fn phase(cs,at,free) {{;{lets}let each=16000*((cs[at]+1)/2+1);g(200,cs[at],free/each,{kept})
if at+1<len(cs) {{;phase(cs,at+1,free-each);}} else {{;vals(94000);bare();}};}}
fn vals(n) {{;{vs}if n>0 {{;vals(n-1);}};}}
fn bare() {{;bare();}}"""


ending = f"Error at line 21340, after 152,816,549 of 1,000,000,000 steps: {NO_ROOM}"
sys.exit(0 if check("scattered lists", scattered(), ending) else 1)
