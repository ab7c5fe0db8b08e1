#!/usr/bin/env python3
"""Prints records on A4 and reads each sheet back, since a page test can't see where sheets end."""
import base64
import pathlib
import sys

sys.dont_write_bytecode = True
from printing import browser, pdf

OPERATOR = (pathlib.Path(__file__).parent / "printing" / "operator.js").read_text(encoding="utf-8")


def printed(tab):
    file = tab.call(
        "Page.printToPDF", paperWidth=210 / 25.4, paperHeight=297 / 25.4, displayHeaderFooter=False
    )
    return pdf.sheets(base64.b64decode(file["data"]))


def squeezed(text):
    return "".join(text.split())


with browser.open_tab(OPERATOR) as tab:
    tab.visit("/load/1")
    tab.run("wash", "Light bleach wash", "L-204")
    tab.visit("/records/1")
    tab.run("remark", "")
    sheets = printed(tab)
    assert len(sheets) > 1
    for number, sheet in enumerate(sheets, 1):
        text = "".join(line.text for line in sheet)
        for fact in ["Batch 1", "L-204", "Mar 1, 2027"]:
            assert squeezed(fact) in text, f"Sheet {number} doesn't have “{fact}”: {text}"
