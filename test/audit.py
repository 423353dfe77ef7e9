#!/usr/bin/env python3
"""Runs $PROGRAM on generated jobs, and measures the saved diagrams as a tailor would.

This shares no code with the planner, so it covers reading, turning and drawing too.
"""
import cmath
import itertools
import math
import os
import random
import re
import subprocess
from collections import defaultdict
from dataclasses import dataclass, field, replace

from diagram_reader import Diagram

WIDTH, REPEAT, GAP, TOLERANCE = 150, (7.5, 6), 0.5, 0.1
ROUNDING = 0.001
WAYS = ("along", "across")


@dataclass
class Piece:
    """Points are complex numbers, and `grain` is the grain line's direction."""

    name: str
    outline: list
    grain: complex
    points: dict


@dataclass
class Terms:
    """What ends a line. `ways` has a place's distances, or a seam's one way with None."""

    ways: dict = field(default_factory=dict)
    tolerance: float | None = None

    def text(self):
        ways = [f" {way}" if at is None else f" {way} {at:g}" for way, at in self.ways.items()]
        return "".join(ways) + ("" if self.tolerance is None else f" tolerance {self.tolerance:g}")

    def misses(self, apart):
        """Returns how far off each way is, or None for one that's free."""
        asked = self.ways or WAYS
        return [miss if way in asked else None for way, miss in zip(WAYS, mismatch(apart))]

    def allow(self, apart, slack):
        tolerance = TOLERANCE if self.tolerance is None else self.tolerance
        return all(miss is None or miss <= tolerance + slack for miss in self.misses(apart))


@dataclass
class Job:
    """Each seam has a name, and then two points as (a piece's index, the point's name).

    Each place has a name and one point. `terms` goes by the name of a seam or a place. Each
    flaw is where it starts and ends.
    """

    pieces: list
    seams: list
    has_nap: bool
    check: complex | None = None
    places: list = field(default_factory=list)
    terms: dict = field(default_factory=lambda: defaultdict(Terms))
    flaws: list = field(default_factory=list)

    def point_name(self, point):
        return f"{self.pieces[point[0]].name}.{point[1]}"


def wavy_piece(rng, name, corners, radius):
    size, lobes = radius * rng.uniform(0.3, 1), rng.randint(2, 5)
    angles = [math.tau * i / corners for i in range(corners)]
    outline = [cmath.rect(size * (1 + 0.3 * math.sin(lobes * angle)), angle) for angle in angles]
    points = {"a": outline[0], "b": outline[5], "c": outline[2] / 2}
    return Piece(name, outline, cmath.rect(1, rng.uniform(0, math.tau)), points)


def wavy_job(count, corners, radius, has_nap):
    rng = random.Random(count)
    pieces = [wavy_piece(rng, f"p{i}", corners, radius) for i in range(count)]
    sewn = [i for i in range(1, count) if rng.random() < 0.7]
    seams = [(f"s{i}", (rng.randrange(i), rng.choice("ac")), (i, "b")) for i in sewn]
    return Job(pieces, seams, has_nap)


def trimmings_job():
    """Loops, piping, bias binding and a thin facing, which are all too narrow for a label."""
    def piece(name, corners, grain=1):
        outline = [complex(*corner) for corner in corners]
        return Piece(name, outline, grain, {"a": outline[0], "b": outline[5]})

    def strip(length, width):
        return [(0, 0), (1, 0), (length, 0), (length, width), (1, width), (0, width)]

    pieces = [piece(f"loop-{i}", strip(12, 0.8)) for i in range(4)]
    pieces += [piece(f"piping-{i}", strip(60, 0.6), 1j) for i in range(2)]
    pieces += [piece(f"binding-{i}", strip(60, 1), cmath.rect(1, math.pi / 4)) for i in range(2)]
    pieces += [piece("facing", [(0, 0), (60, 0), (60, 2), (2, 2), (2, 60), (0, 60)])]
    return Job(pieces, [("join", (4, "a"), (5, "b"))], has_nap=False)


def patchwork_job(count):
    """Small patches, each sewn at a corner or its middle, and many to the same point."""
    rng = random.Random(count)
    pieces = [wavy_piece(rng, f"patch-{i}", corners=8, radius=5) for i in range(count)]
    for piece in pieces:
        piece.points["c"] = 0j
    ends = [((rng.randrange(min(i, 3)), rng.choice("ac")), (i, "b")) for i in range(1, count)]
    return Job(pieces, [(f"s{i}", *points) for i, points in enumerate(ends)], has_nap=True)


def with_places(job):
    """Frees some seams one way. A piece is placed in the ways that no earlier piece holds it."""
    rng = random.Random(len(job.pieces))
    job.check = complex(-3.25, 14.5)
    free = [WAYS for _ in job.pieces]
    for name, _, (later, _) in job.seams:
        ways, free[later] = rng.choice([((), ()), (WAYS[:1], WAYS[1:]), (WAYS[1:], WAYS[:1])])
        job.terms[name] = Terms(dict.fromkeys(ways), rng.choice([None, 0.01, 0.4]))
    for index, ways in enumerate(free):
        if ways and rng.random() < 0.7:
            job.places.append((f"at{index}", (index, rng.choice("abc"))))
            distances = {way: rng.randint(-100, 100) / 10 for way in ways}
            job.terms[f"at{index}"] = Terms(distances, rng.choice([None, 0.01, 0.4]))
    return job


def with_flaws(job, count, reach):
    """Adds a ragged end, a flaw that's far beyond the last piece, and `count` more."""
    rng = random.Random(count)
    starts = [rng.randrange(4 * reach) / 4 for _ in range(count)]
    job.flaws = [(at, at + rng.randint(1, 40) / 4) for at in starts] + [(9000, 9001), (0, 3)]
    return job


def job_text(job):
    def text(point):
        return f"{point.real:.6f},{point.imag:.6f}"

    lines = ["units cm", f"width {WIDTH}", f"repeat {REPEAT[0]} {REPEAT[1]}", f"gap {GAP}"]
    lines += [f"tolerance {TOLERANCE}", "nap yes" if job.has_nap else "nap no"]
    if job.check is not None:
        lines += [f"check {job.check.real} {job.check.imag}"]
    for piece in job.pieces:
        lines += [f"piece {piece.name}", "outline " + " ".join(map(text, piece.outline))]
        lines += [f"grain 0,0 {text(1000 * piece.grain)}"]
        lines += [f"point {name} {text(at)}" for name, at in piece.points.items()]
    for keyword, matches in ("place", job.places), ("seam", job.seams):
        for name, *points in matches:
            words = [keyword, name, *map(job.point_name, points)]
            lines += [" ".join(words) + job.terms[name].text()]
    lines += [f"flaw {start} {end}" for start, end in job.flaws]
    return "\n".join(lines)


def edges(outline):
    return zip(outline, outline[1:] + outline[:1])


def cross(a, b):
    return (a.conjugate() * b).imag


def distance_to_edge(point, a, b):
    return abs(a + (b - a) * min(max(((point - a) / (b - a)).real, 0), 1) - point)


def straddles(a, b, c, d):
    return cross(b - a, c - a) * cross(b - a, d - a) < 0


def is_inside(point, outline):
    return abs(sum(cmath.phase((b - point) / (a - point)) for a, b in edges(outline))) >= 1


def check_apart(first, second):
    assert not is_inside(first[0], second), "one piece is inside another"
    for (a, b), (c, d) in itertools.product(edges(first), edges(second)):
        if abs(a - c) <= abs(a - b) + abs(c - d) + GAP:
            assert distance_to_edge(a, c, d) >= GAP - 1e-9, "two pieces are too close"
            assert not (straddles(a, b, c, d) and straddles(c, d, a, b)), "two pieces cross"


def check_gaps(outlines):
    centers = [sum(outline) / len(outline) for outline in outlines]
    radii = [max(abs(p - center) for p in outline) for outline, center in zip(outlines, centers)]
    for i, j in itertools.permutations(range(len(outlines)), 2):
        if abs(centers[i] - centers[j]) <= radii[i] + radii[j] + GAP:
            check_apart(outlines[i], outlines[j])


def landing(job, diagram, index, point):
    """Returns where a point of a piece belongs, going by its first corner and its arrow."""
    piece = job.pieces[index]
    turn = facing(diagram.arrows[index]) / piece.grain
    return diagram.outlines[index][0] + (point - piece.outline[0]) * turn


def facing(arrow):
    return 1 if arrow[1].real > arrow[0].real else -1


def named_point(job, diagram, point):
    return landing(job, diagram, point[0], job.pieces[point[0]].points[point[1]])


def from_place(job, diagram, name, point):
    """Returns the step to a placed point from one of the spots that were asked for."""
    beyond = complex(*(job.terms[name].ways.get(way, 0) for way in WAYS))
    return named_point(job, diagram, point) - job.check - beyond


def mismatch(apart):
    return [abs(math.remainder(*each)) for each in zip((apart.real, apart.imag), REPEAT)]


def check_pieces(job, diagram, length):
    assert len(diagram.outlines) == len(diagram.arrows) == len(job.pieces)
    for index, (piece, placed) in enumerate(zip(job.pieces, diagram.outlines)):
        assert facing(diagram.arrows[index]) == 1 or not job.has_nap, "a piece is against the nap"
        for before, after in zip(piece.outline, placed, strict=True):
            expected = landing(job, diagram, index, before)
            assert abs(after - expected) < ROUNDING, "a piece is off grain, or out of shape"
            assert 0 <= after.real <= length and 0 <= after.imag <= WIDTH, "a piece is off the cloth"

    check_gaps(diagram.outlines)


def check_matches(job, diagram):
    for name, first, second in job.seams:
        # A corner is drawn exactly, but a point inside a piece has to be worked out here.
        if first[1] == "a":
            apart, slack = diagram.outlines[first[0]][0] - diagram.outlines[second[0]][5], 1e-9
        else:
            apart = named_point(job, diagram, first) - named_point(job, diagram, second)
            slack = ROUNDING
        assert job.terms[name].allow(apart, slack), "a seam doesn't match"

    for name, point in job.places:
        apart = from_place(job, diagram, name, point)
        assert job.terms[name].allow(apart, ROUNDING), "a point isn't in its place"


def check_labels(job, diagram):
    names = [piece.name for piece in job.pieces]
    assert diagram.titles == [name for name, _ in diagram.names] == names
    for (name, at), arrow, outline in zip(diagram.names, diagram.arrows, diagram.outlines):
        tail, tip, *barbs, end = arrow
        assert is_inside(at, outline), f"the name {name} isn't on its piece"
        assert is_inside((tail + tip) / 2, outline), f"the arrow of {name} isn't on its piece"
        assert tail.imag == tip.imag, "an arrow isn't along the cloth"
        assert end == tip and all(0.5 < ((barb - tail) / (tip - tail)).real < 1 for barb in barbs)
        assert barbs[0].imag < tip.imag < barbs[1].imag, "an arrow has no head"


def check_marks(job, diagram):
    numbered = enumerate(job.seams + job.places, 1)
    expected = [(n, point) for n, (_, *points) in numbered for point in points]
    for (number, title, at), (seam, point) in zip(diagram.marks, expected, strict=True):
        assert (number, title) == (seam, job.point_name(point)), "a mark has the wrong number"
        off_by = abs(at - named_point(job, diagram, point))
        assert off_by < ROUNDING + diagram.pixel / 100, "a mark isn't at its point"

    assert [line for line, _ in diagram.prose if line[0].isdigit()] == [
        f"{number}. {name} ({' with '.join(map(job.point_name, points))}){job.terms[name].text()}"
        for number, (name, *points) in enumerate(job.seams + job.places, 1)
    ], "the key doesn't fit the marks"


def check_nothing_is_hidden(diagram):
    """The numbers are drawn last, on solid discs."""
    for (a, radius), (b, other_radius) in itertools.combinations(diagram.discs, 2):
        assert abs(a - b) >= radius + other_radius, "one number hides another"

    points = [at for _, _, at in diagram.marks]
    labels = [at for _, at in diagram.names] + [arrow[1] for arrow in diagram.arrows]
    far_selvage = WIDTH + diagram.pixel / 200  # Pixels are written to two decimal places.
    for index, (middle, radius) in enumerate(diagram.discs):
        others = points[:index] + points[index + 1:]
        assert all(abs(at - middle) > radius for at in others), "a number hides another's point"
        assert all(abs(at - middle) > radius for at in labels), "a number hides a name or an arrow"
        assert middle.real + radius <= diagram.page_end.real, "a number is off the page"
        assert middle.real >= -ROUNDING and -ROUNDING <= middle.imag <= far_selvage + ROUNDING, (
            "a number is among the rulers or the key"
        )


def check_cloth(diagram):
    furthest = max(point.real for outline in diagram.outlines for point in outline)
    assert diagram.cloth == complex(furthest, WIDTH), "the cloth is the wrong size"
    along, across = REPEAT
    assert diagram.repeat == complex(along, across), "the check has the wrong repeats"
    assert diagram.stripes == [complex(along / 2, across), complex(along, across / 2)]


def check_flaws(job, diagram):
    for outline, (start, end) in itertools.product(diagram.outlines, job.flaws):
        xs = [point.real for point in outline]
        assert max(xs) <= start or min(xs) >= end, "a piece is on a flaw"

    shown = [(start, end) for start, end in job.flaws if start < diagram.cloth.real]
    assert diagram.flaws == [(start, complex(end - start, WIDTH)) for start, end in shown]
    key = [line for line, at in diagram.prose if at.imag > WIDTH]
    assert key[1 + len(job.seams + job.places):] == [
        f"Flaw from {start:g} to {end:g} cm" for start, end in shown
    ], "the key doesn't fit the flaws"


def check_main_lines(job, diagram):
    """They're drawn in one repeat of the check, measured from its corner."""
    if job.check is None:
        assert not diagram.main_lines
        return

    (bar, bar_end, bar_width), (stripe, stripe_end, stripe_width) = diagram.main_lines
    assert bar.imag == 0 and bar_end - bar == 1j * REPEAT[1], "a main bar is broken"
    assert stripe.real == 0 and stripe_end - stripe == REPEAT[0], "a main stripe is broken"
    assert diagram.pixel <= bar_width <= bar.real <= REPEAT[0] - bar_width
    assert diagram.pixel <= stripe_width <= stripe.imag <= REPEAT[1] - stripe_width
    crossing = diagram.check_corner + bar + stripe
    assert max(mismatch(crossing - job.check)) < 1e-9, "a main line isn't where it lies"


def check_rulers(diagram):
    along = [(n, [p.real for p in [at, *ends]]) for n, at, ends in diagram.ruler if at.imag < 0]
    across = [(n, [p.imag for p in [at, *ends]]) for n, at, ends in diagram.ruler if at.real < 0]
    assert len(along) + len(across) == len(diagram.ruler)
    step = across[1][0]
    for ruler, size in (along, diagram.cloth.real), (across, WIDTH):
        assert [number for number, _ in ruler] == [step * i for i in range(int(size / step) + 1)]
        for number, places in ruler:
            assert all(abs(at - number) < diagram.pixel / 100 for at in places), "a ruler is wrong"


def check_page(job, diagram, report):
    length_line, waste_line = report.splitlines()[:2]
    nap = "The nap runs with the arrows" if job.has_nap else "No nap"
    heading = [
        f"{length_line}. {waste_line}.",
        f"Check: {REPEAT[0]} cm along by {REPEAT[1]} cm across. Gap: {GAP} cm."
        f" Tolerance: {TOLERANCE} cm. {nap}.",
    ]
    if job.check is not None:
        heading.append(
            f"Blue lines: a main bar lies {job.check.real:g} cm from the cut end,"
            f" and a main stripe {job.check.imag:g} cm from the top selvage."
        )
    assert [line for line, at in diagram.prose[1:] if at.imag < 0] == heading

    heights = [at.imag for _, at in diagram.prose]
    assert all(b - a > 14 * diagram.pixel for a, b in itertools.pairwise(heights)), "lines collide"
    assert not any(0 <= height <= WIDTH for height in heights), "a line is written over the cloth"
    assert diagram.cloth.real < diagram.page_end.real, "the cloth runs off the page"
    assert WIDTH < heights[-1] < diagram.page_end.imag, "the key runs off the page"


def check_totals(job, diagram, report, length):
    assert length - diagram.cloth.real < 0.01
    used = sum(sum(cross(a, b) for a, b in edges(piece.outline)) / 2 for piece in job.pieces)
    waste = float(re.search(r"Waste: (\S+)%", report)[1])
    assert abs(waste - 100 * (1 - used / (length * WIDTH))) < 0.1

    drawn = sum(cross(a, b) / 2 for outline in diagram.outlines for a, b in edges(outline))
    area = float(re.search(r"\((\S+) sq cm\)", report)[1])
    assert abs(area - (diagram.cloth.real * WIDTH - drawn)) < 0.051


def check_tables(job, diagram, report):
    parts = report.split("\n\n")
    _, pieces, *tables = [[row.split() for row in part.splitlines()] for part in parts]
    assert pieces[0] == ["Piece", "Along", "Across", "Facing"]
    drawn = zip(job.pieces, diagram.outlines, diagram.arrows)
    for (name, along, across, way), (piece, outline, arrow) in zip(pieces[1:], drawn, strict=True):
        assert (name, way) == (piece.name, "forward" if facing(arrow) == 1 else "turned")
        assert float(along) == min(point.real for point in outline), "a place is misreported"
        assert float(across) == min(point.imag for point in outline), "a place is misreported"

    seams = [
        (name, named_point(job, diagram, first) - named_point(job, diagram, second))
        for name, first, second in job.seams
    ]
    places = [(name, from_place(job, diagram, name, point)) for name, point in job.places]
    assert len(tables) == (2 if places else 1)
    check_match_table(job, tables[0], "Seam", enumerate(seams, 1))
    if places:
        check_match_table(job, tables[1], "Place", enumerate(places, len(seams) + 1))


def check_match_table(job, table, heading, numbered):
    assert table[0] == f"Mark {heading} Off along Off across".split()
    for (mark, title, *off_by), (number, (name, apart)) in zip(table[1:], numbered, strict=True):
        assert (int(mark), title) == (number, name)
        misses = job.terms[name].misses(apart)
        assert [text == "-" for text in off_by] == [miss is None for miss in misses]
        errors = [float(text) - miss for text, miss in zip(off_by, misses) if miss is not None]
        assert math.hypot(*errors) < ROUNDING, "a match is misreported"


def check_facings(job, diagram):
    for _, (first, _), (second, _) in job.seams:
        assert facing(diagram.arrows[first]) == facing(diagram.arrows[second])
    for _, (piece, _) in job.places:
        assert facing(diagram.arrows[piece]) == 1, "a placed piece is upside down"


def audit(job, tries):
    with open("job", "w") as file:
        file.write(job_text(job))
    command = [os.environ["PROGRAM"], "job", "out.svg", "--tries", str(tries)]
    report = subprocess.check_output(command, text=True)
    length = float(re.search(r"Length used: (\S+)", report)[1])

    diagram = Diagram("out.svg")
    check_pieces(job, diagram, length)
    check_matches(job, diagram)
    check_labels(job, diagram)
    check_marks(job, diagram)
    check_nothing_is_hidden(diagram)
    check_cloth(diagram)
    check_flaws(job, diagram)
    check_main_lines(job, diagram)
    check_rulers(diagram)
    check_page(job, diagram, report)
    check_totals(job, diagram, report, length)
    check_tables(job, diagram, report)
    check_facings(job, diagram)


audit(trimmings_job(), tries=100)
audit(replace(trimmings_job(), check=complex(16, -2.5)), tries=0)
audit(patchwork_job(count=60), tries=100)
audit(wavy_job(count=20, corners=40, radius=30, has_nap=True), tries=1000)
audit(wavy_job(count=8, corners=500, radius=40, has_nap=False), tries=1000)
audit(wavy_job(count=1000, corners=12, radius=20, has_nap=False), tries=8)
audit(with_places(wavy_job(count=20, corners=40, radius=30, has_nap=False)), tries=1000)
audit(with_places(wavy_job(count=1000, corners=12, radius=20, has_nap=False)), tries=8)
audit(with_flaws(trimmings_job(), count=3, reach=60), tries=100)
audit(with_flaws(with_places(wavy_job(20, 40, 30, has_nap=False)), count=4, reach=150), tries=1000)
audit(with_flaws(with_places(wavy_job(200, 12, 20, has_nap=False)), count=30, reach=1500), tries=8)
