#!/usr/bin/env python3
"""Runs $PROGRAM on large generated jobs, and measures the saved diagrams as a tailor would.

This shares no code with the planner, so it covers reading, turning and drawing too.
"""
import cmath
import itertools
import math
import os
import random
import re
import subprocess
import xml.etree.ElementTree as ElementTree

WIDTH, REPEAT, GAP, TOLERANCE = 150, (7.5, 6), 0.5, 0.1
ROUNDING = 0.001
SVG = "{http://www.w3.org/2000/svg}"


def make_piece(rng, corners, radius):
    """Returns a wavy outline and the direction of its grain. Points are complex numbers."""
    size, lobes = radius * rng.uniform(0.3, 1), rng.randint(2, 5)
    angles = [math.tau * i / corners for i in range(corners)]
    outline = [cmath.rect(size * (1 + 0.3 * math.sin(lobes * angle)), angle) for angle in angles]
    return outline, cmath.rect(1, rng.uniform(0, math.tau))


def job_text(pieces, seams, has_nap):
    def text(point):
        return f"{point.real:.6f},{point.imag:.6f}"

    lines = ["units cm", f"width {WIDTH}", f"repeat {REPEAT[0]} {REPEAT[1]}", f"gap {GAP}"]
    lines += [f"tolerance {TOLERANCE}", "nap yes" if has_nap else "nap no"]
    for name, (outline, grain) in enumerate(pieces):
        lines += [f"piece {name}", "outline " + " ".join(map(text, outline))]
        lines += [f"grain 0,0 {text(1000 * grain)}"]
        lines += [f"point a {text(outline[0])}", f"point b {text(outline[5])}"]
    lines += [f"seam s {first}.a {second}.b" for first, second in seams]
    return "\n".join(lines)


def edges(outline):
    return zip(outline, outline[1:] + outline[:1])


def cross(a, b):
    return (a.conjugate() * b).imag


def distance_to_edge(point, a, b):
    return abs(a + (b - a) * min(max(((point - a) / (b - a)).real, 0), 1) - point)


def straddles(a, b, c, d):
    return cross(b - a, c - a) * cross(b - a, d - a) < 0


def check_apart(first, second):
    winding = sum(cmath.phase((b - first[0]) / (a - first[0])) for a, b in edges(second))
    assert abs(winding) < 1, "one piece is inside another"
    for (a, b), (c, d) in itertools.product(edges(first), edges(second)):
        if abs(a - c) <= abs(a - b) + abs(c - d) + GAP:
            assert distance_to_edge(a, c, d) >= GAP - 1e-9, "two pieces are too close"
            assert not (straddles(a, b, c, d) and straddles(c, d, a, b)), "two pieces cross"


def check_gaps(outlines):
    centers = [sum(outline) / len(outline) for outline in outlines]
    radii = [max(abs(p - center) for p in outline) for outline, center in zip(outlines, centers)]
    for i, j in itertools.permutations(range(len(outlines)), 2):
        if abs(centers[i] - centers[j]) <= radii[i] + radii[j] + GAP:
            check_apart(outlines[i], outlines[j])


def shapes(image, tag):
    return [
        [complex(*map(float, pair.split(","))) for pair in shape.get("points").split()]
        for shape in image.iter(SVG + tag)
    ]


def audit(count, corners, radius, has_nap, tries):
    rng = random.Random(count)
    pieces = [make_piece(rng, corners, radius) for _ in range(count)]
    seams = [(rng.randrange(i), i) for i in range(1, count) if rng.random() < 0.7]
    with open("job", "w") as job:
        job.write(job_text(pieces, seams, has_nap))
    command = [os.environ["PROGRAM"], "job", "out.svg", "--tries", str(tries)]
    report = subprocess.check_output(command, text=True)

    length = float(re.search(r"Length used: (\S+)", report)[1])
    image = ElementTree.parse("out.svg")
    drawn, arrows = shapes(image, "polygon"), shapes(image, "polyline")
    assert len(drawn) == len(arrows) == count

    for (outline, grain), placed, arrow in zip(pieces, drawn, arrows):
        facing = 1 if arrow[1].real > arrow[0].real else -1
        assert facing == 1 or not has_nap, "a piece is against the nap"
        for before, after in zip(outline, placed, strict=True):
            expected = placed[0] + (before - outline[0]) * facing / grain
            assert abs(after - expected) < ROUNDING, "a piece is off grain, or out of shape"
            assert 0 <= after.real <= length and 0 <= after.imag <= WIDTH, "a piece is off the cloth"

    for first, second in seams:
        apart = drawn[first][0] - drawn[second][5]
        for distance, repeat in zip((apart.real, apart.imag), REPEAT):
            assert abs(math.remainder(distance, repeat)) <= TOLERANCE + 1e-9, "a seam doesn't match"

    check_gaps(drawn)
    assert length - max(point.real for outline in drawn for point in outline) < 0.01
    used = sum(sum(cross(a, b) for a, b in edges(outline)) / 2 for outline, _ in pieces)
    waste = float(re.search(r"Waste: (\S+)%", report)[1])
    assert abs(waste - 100 * (1 - used / (length * WIDTH))) < 0.1


audit(count=20, corners=40, radius=30, has_nap=True, tries=1000)
audit(count=8, corners=500, radius=40, has_nap=False, tries=1000)
audit(count=1000, corners=12, radius=20, has_nap=False, tries=8)
