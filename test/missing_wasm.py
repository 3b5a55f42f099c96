#!/usr/bin/env -S python3 -B
"""Serves the page without its Wasm, so that no picture can be traced."""
from chromium import open_orchard, within

with open_orchard(1280, 800, missing=(".wasm",)) as tab:
    within(20, lambda: tab.texts("[role=alert]"))
    alerts = tab.texts(".stage [role=alert]")
    assert alerts == ["The orchard couldn't be loaded. Try reloading the page."], alerts
