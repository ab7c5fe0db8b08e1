#!/usr/bin/env python3
"""Prints records on A4 and reads each sheet back, since a page test can't see where sheets end."""
import base64
import itertools
import sys

sys.dont_write_bytecode = True
from harness import browser
from printing import pdf

# These are in points.
A4_HEIGHT, MARGIN = 842, 34


def printed(tab):
    file = tab.call(
        "Page.printToPDF", paperWidth=210 / 25.4, paperHeight=297 / 25.4, displayHeaderFooter=False
    )
    return pdf.sheets(base64.b64decode(file["data"]))


def squeezed(text):
    return "".join(text.split())


def check(sheets, heading, contents):
    """Each sheet begins with `heading`, clear of the rest, which has each of `contents` once."""
    rest = ""
    for number, sheet in enumerate(sheets, 1):
        texts = list(itertools.accumulate(line.text for line in sheet))
        assert squeezed(heading) in texts, f"Sheet {number} begins {texts[:1]}, not “{heading}”."
        below = texts.index(squeezed(heading)) + 1
        assert below < len(sheet), f"Sheet {number} has nothing else."
        assert sheet[below - 1].y - sheet[below].y > 1.5 * sheet[below].size, sheet
        assert all(MARGIN < line.y < A4_HEIGHT - MARGIN - line.size / 2 for line in sheet), sheet
        rest += "".join(line.text for line in sheet[below:])

    for part in contents:
        assert rest.count(squeezed(part)) == 1, f"“{part}” isn't there once: {rest}"


def check_record(tab, address, heading, contents):
    """Some of these remarks run over several sheets, and some leave the signatures alone on one."""
    tab.visit(address)
    for count in [0, 25, 30, 35, 40, 45, 60, 150]:
        remarks = [f"Pair {i} was torn." for i in range(count)]
        tab.run("remark", "\n".join(remarks))
        sheets = printed(tab)
        assert len(sheets) > 1 or count < 60
        check(sheets, heading, contents + remarks)


with browser.open_tab("printing/operator.js") as tab:
    long_lot = 'Çağrı’s "B" <i>order</i> ' + "0123456789" * 30
    for address, recipe, lot, extra_rinses in [
        ("/load/1", "Light bleach wash", "L-204", 0),
        ("/load/1?practice=true", "Dark rinse wash", "", 0),
        ("/load/1", "Dark rinse wash", long_lot, 30),
    ]:
        tab.visit(address)
        tab.run("wash", recipe, lot, extra_rinses)

    english = ["1. Desize", "After bath", "None recorded.", "Supervisor"]
    long_table = [f"{bath}. Extra rinse 80 L + 560 L" for bath in range(10, 31)] + ["33. Soften"]
    turkish = ["1. Desize", "Vardiya amiri"]
    loaded, yukleme = "Loaded Mar 1, 2027, 11:30 PM", "Yükleme 1 Mar 2027 23:30"
    for address, heading, contents in [
        ("/records/1", f"Batch 1 · L-204 · {loaded}", english + ["12. Soften"]),
        ("/records/2", f"Practice batch 2 · {loaded}", english),
        ("/records/3", f"Batch 3 · {long_lot} · {loaded}", long_table),
        ("/records/1?lang=tr", f"Parti 1 · L-204 · {yukleme}", turkish + ["12. Soften"]),
        ("/records/2?lang=tr", f"Deneme partisi 2 · {yukleme}", turkish),
    ]:
        check_record(tab, address, heading, contents)
