"""Measures a PDF that Chromium has printed."""
import re
import zlib

MILLIMETERS_PER_POINT = 25.4 / 72


def page_sizes(pdf):
    boxes = re.findall(rb"/MediaBox \[0 0 ([\d.]+) ([\d.]+)\]", pdf)
    return [[float(points) * MILLIMETERS_PER_POINT for points in box] for box in boxes]


def fold_marks(pdf):
    """For each page, how far each mark is from its left edge, in millimeters."""
    pages = []
    for number in re.findall(rb"/Contents (\d+) 0 R", pdf):
        stream = re.search(rb"\n%b 0 obj.*?stream\n(.*?)\nendstream" % number, pdf, re.S)[1]
        marks, path, transforms = [], [], [(1, 0)]  # A transform is x's scale and its offset.
        for line in zlib.decompress(stream).decode("latin-1").splitlines():
            *operands, operator = line.split() or [""]
            scale, offset = transforms[-1]
            if operator == "q":
                transforms.append((scale, offset))
            elif operator == "Q":
                transforms.pop()
            elif operator == "cm":
                transforms[-1] = (scale * float(operands[0]), offset + scale * float(operands[4]))
            elif operator == "S" and len(path) == 4 and len(set(path)) == 1:
                # Nothing but a mark is two strokes on the same upright line.
                marks.append((offset + scale * path[0]) * MILLIMETERS_PER_POINT)
            path = path + [float(operands[0])] if operator in ("m", "l") else []
        pages.append(marks)
    return pages
