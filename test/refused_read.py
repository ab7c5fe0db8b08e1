#!/usr/bin/env python3
"""Opens the built site in a browser that won't read its batches, which a page test can't do."""
import sys

sys.dont_write_bytecode = True
from harness import browser


def shown(address):
    with browser.open_tab("refused_read/refuse.js") as tab:
        tab.visit(address)
        return " ".join(tab.run("settledText").split())


for address in ["/", "/load/1", "/batches/1", "/records", "/records/1", "/machines"]:
    text = shown(address)
    assert "can’t read the saved batches" in text, (address, text)
    for guess in ["Free", "New here?", "no batches yet", "deleted", "Start the batch"]:
        assert guess not in text, (address, text)
