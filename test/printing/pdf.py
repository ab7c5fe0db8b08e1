"""Reads the text back from a PDF. It knows only as much of the format as Chromium writes."""
import collections
import re
import zlib

# `y` is the baseline's height above the foot of the sheet. It and `size` are in points.
Line = collections.namedtuple("Line", "y size text")


def sheets(pdf):
    """The lines on each sheet, from the top down, with no spaces in their text."""
    objects = dict(re.findall(rb"(\d+) 0 obj\n(.*?)\nendobj", pdf, re.S))

    def stream(owner, key):
        head, body = objects[re.search(key + rb" (\d+) 0 R", owner)[1]].split(b"stream\n", 1)
        return (zlib.decompress(body) if b"/FlateDecode" in head else body).decode("latin-1")

    found = []
    for page in objects.values():
        if re.match(rb"<</Type /Page\b", page):
            fonts = {
                name.decode(): letters(stream(objects[number], b"/ToUnicode"))
                for name, number in re.findall(rb"(/F\d+) (\d+) 0 R", page)
            }
            found.append(lines(stream(page, b"/Contents"), fonts))
    return found


def letters(cmap):
    """Maps a font's glyphs, in hex, to their text."""
    found = {}
    for row in cmap.split("endcodespacerange")[1].splitlines():
        if codes := re.findall(r"<(\w+)>", row):
            first, last = int(codes[0], 16), int(codes[-2], 16)
            text = bytes.fromhex(codes[-1]).decode("utf-16-be")
            for i in range(last - first + 1):
                found[f"{first + i:0{len(codes[0])}X}"] = text[:-1] + chr(ord(text[-1]) + i)
    return found


def lines(drawing, fonts):
    # Nothing is rotated, so this follows just the vertical scale and offset.
    scale, offset, saved, operands = 1, 0, [], []
    found = collections.defaultdict(str)
    for word in drawing.split():
        if word == "q":
            saved.append((scale, offset))
        elif word == "Q":
            scale, offset = saved.pop()
        elif word == "cm":
            scale, offset = scale * float(operands[-3]), offset + scale * float(operands[-1])
        elif word == "Tf":
            font, size = fonts[operands[-2]], float(operands[-1])
        elif word == "Tm":
            y = offset + scale * float(operands[-1])
        elif word == "Tj":
            glyphs = re.findall("." * len(next(iter(font))), operands[-1].strip("<>"))
            found[round(y, 1), size * abs(scale)] += "".join(font[glyph] for glyph in glyphs)
        operands.append(word)
    return [Line(*at, "".join(text.split())) for at, text in sorted(found.items(), reverse=True)]
