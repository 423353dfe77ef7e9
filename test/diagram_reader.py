"""Reads what a saved diagram shows. Points are complex numbers, in the job's units on the cloth."""
import re
import xml.etree.ElementTree as ElementTree

SVG = "{http://www.w3.org/2000/svg}"


def pair(element, x, y):
    return complex(float(element.get(x, 0)), float(element.get(y, 0)))


def points(element):
    return [complex(*map(float, each.split(","))) for each in element.get("points").split()]


def transform(element, last_step):
    """Returns the offset and the last number of `translate(X Y) LAST_STEP(N)`."""
    form = rf"translate\((\S+) (\S+)\) {last_step}\((\S+)\)"
    x, y, number = map(float, re.fullmatch(form, element.get("transform")).groups())
    return complex(x, y), number


class Diagram:
    def __init__(self, path):
        page = ElementTree.parse(path).getroot()
        [group] = page.findall(SVG + "g")
        self.origin, self.scale = transform(group, "scale")
        self.pixel = 1 / self.scale
        self.page_end = self.on_cloth(pair(page, "width", "height"))
        assert page.get("viewBox") == f"0 0 {page.get('width')} {page.get('height')}"

        cloth, *flaws = group.findall(SVG + "rect")
        check, *hatches = group.findall(SVG + "pattern")
        assert cloth.get("fill") == f"url(#{check.get('id')})"
        assert check.get("patternUnits") == "userSpaceOnUse" and pair(cloth, "x", "y") == 0
        self.cloth, self.repeat = pair(cloth, "width", "height"), pair(check, "width", "height")
        self.stripes = [pair(stripe, "width", "height") for stripe in check.findall(SVG + "rect")]
        self.check_corner = pair(check, "x", "y")
        self.main_lines = [
            (pair(line, "x1", "y1"), pair(line, "x2", "y2"), float(line.get("stroke-width")))
            for line in check.findall(SVG + "line")
        ]
        self.flaws = [(pair(flaw, "x", "y"), pair(flaw, "width", "height")) for flaw in flaws]
        assert len(hatches) == (1 if flaws else 0)
        for hatch in hatches:
            assert all(flaw.get("fill") == f"url(#{hatch.get('id')})" for flaw in flaws)
            assert hatch.get("id") != check.get("id") and hatch.get("patternTransform") == "rotate(45)"
            assert 3 < float(hatch.get("width")) * self.scale < 10, "the hatching can't be made out"
        self.outlines = [points(polygon) for polygon in group.findall(SVG + "polygon")]
        self.titles = [title.text for title in group.iter(SVG + "title")]
        self.arrows = [list(map(self.on_cloth, points(p))) for p in page.findall(SVG + "polyline")]

        # A disc that isn't on its point has a line from its middle to that point.
        lines = [re.findall(r"(\S+),(\S+)", path.get("d")) for path in page.findall(SVG + "path")]
        leads_to = dict([self.on_cloth(complex(float(x), float(y))) for x, y in ends] for ends in lines)

        # A text belongs to the ruler's line or the mark's disc that's just before it.
        self.ruler, self.marks, self.discs, self.names, self.prose = [], [], [], [], []
        for before, text in zip(page, page[1:]):
            if text.tag != SVG + "text":
                continue
            at = self.on_cloth(pair(text, "x", "y"))
            if before.tag == SVG + "line":
                ends = [self.on_cloth(pair(before, "x" + n, "y" + n)) for n in "12"]
                self.ruler.append((float(text.text), at, ends))
            elif before.tag == SVG + "circle":
                assert at == self.on_cloth(pair(before, "cx", "cy")), "a number is off its disc"
                self.marks.append((int(text.text), before[0].text, leads_to.get(at, at)))
                self.discs.append((at, float(before.get("r")) * self.pixel))
            elif text.get("transform"):
                self.names.append((text.text, self.on_cloth(transform(text, "rotate")[0])))
            else:
                self.prose.append((text.text, at))

    def on_cloth(self, point):
        return (point - self.origin) / self.scale
