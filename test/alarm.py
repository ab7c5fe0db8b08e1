#!/usr/bin/env python3
"""Runs alarm/listen.js in the built site, since a page test can't hear it or see its wake lock."""
import sys

sys.dont_write_bytecode = True
from harness import browser

with browser.open_tab("alarm/listen.js") as tab:
    tab.visit("/load/1")
    tab.run("wash")
