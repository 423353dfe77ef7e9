#!/usr/bin/env python3
"""Runs $PROGRAM on curved and bias pieces, with the default options.

Each job should take under ten seconds on four cores. Scripts run side by side, so this counts
processor time, and leaves room for a slower machine.
"""
import os
import re
import resource
import subprocess
from math import cos, pi, sin

MAX_PROCESSOR_SECONDS = 60


def piece(corners, grain="0,1"):
    return f"grain 0,0 {grain}\noutline " + " ".join(f"{x:.1f},{y:.1f}" for x, y in corners)


def spiral(depth=8, steps=95):
    def edge(r):
        return [((r + 1.6 * t) * cos(t), (r + 1.6 * t) * sin(t)) for t in angles]

    angles = [i / 5 for i in range(steps)]
    return piece(edge(2 + depth) + edge(2)[::-1])


def arc(radius, angle, steps):
    return [(radius * cos(t), radius * sin(t)) for t in (angle * i / steps for i in range(steps + 1))]


def open_ring(radius=20):
    return piece(arc(radius + 10, 6.1, 40) + arc(radius, 6.1, 40)[::-1])


def quarter_circle():
    return piece(arc(65, pi / 2, 20) + arc(12, pi / 2, 8)[::-1])


def bias_strip(length=150):
    return piece([(0, 0), (4, 0), (4, length), (0, length)], grain="1,1")


def limit_time():
    resource.setrlimit(resource.RLIMIT_CPU, (MAX_PROCESSOR_SECONDS, MAX_PROCESSOR_SECONDS))


def check(name, width, pieces, full_search_length):
    """The length is what all of the usual tries find, if they're given as long as they need."""
    with open("job", "w") as file:
        file.write(f"units cm\nwidth {width}\nrepeat 5 4\nnap no\ngap 0.5\ntolerance 0.1\n")
        file.writelines(f"piece p{i}\n{text}\n" for i, text in enumerate(pieces))
    command = [os.environ["PROGRAM"], "job", "out.svg"]
    run = subprocess.run(command, text=True, stdout=subprocess.PIPE, preexec_fn=limit_time)
    assert run.returncode == 0, f"{name}: it failed, or ran out of time"
    length = float(re.search(r"Length used: (\S+)", run.stdout)[1])
    assert length <= 1.01 * full_search_length, f"{name}: it took {length} cm"


check("flounces", 137, [spiral()] * 16, 592.01)
check("bias strips", 139, [bias_strip()] * 15, 170.77)

# Fewer tries would make these two longer.
check("circle skirt", 139, [quarter_circle()] * 8 + [open_ring()] * 8, 450.45)
mixture = [spiral(), open_ring(), quarter_circle(), bias_strip()]
check("mixture", 137, [text for text in mixture for _ in range(4)], 411.19)

# No two of these pieces are alike.
check("graded flounces", 137, [spiral(8 - i * 0.2, 95 - i) for i in range(16)], 485.17)
check("graded rings", 137, [open_ring(12 + i) for i in range(16)], 348.84)
check("graded strips", 139, [bias_strip(150 - 5 * i) for i in range(15)], 108.9)

# These are too many for their clashes to be worked out, so they get fewer tries.
check("forty flounces", 137, [spiral(8 - i * 0.02) for i in range(40)], 1421.78)

check("a thousand flounces", 137, [spiral()] * 1000, 35354.72)
