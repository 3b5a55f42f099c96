#!/usr/bin/env -S python3 -B
"""Double clicks while the page is too busy to hear the second click until its time is up."""
import time
from chromium import open_orchard


def click(tab, at):
    for kind in "mousePressed", "mouseReleased":
        tab.ask(
            "Input.dispatchMouseEvent",
            type=kind, x=20, y=200, button="left", clickCount=1, timestamp=at,
        )


def tap(tab, at):
    for kind, points in ("touchStart", [{"x": 20, "y": 200}]), ("touchEnd", []):
        tab.ask("Input.dispatchTouchEvent", type=kind, touchPoints=points, timestamp=at)


def double(tab, hand):
    start = time.time()
    hand(tab, start)
    time.sleep(0.9)
    hand(tab, start + 0.15)
    time.sleep(0.5)
    return tab.texts("dialog, #direction, #span")


with open_orchard(1000, 400) as tab:
    for hand in click, tap:
        tab.reload()
        tab.press("c")
        tab.settle()
        after = double(tab, hand)
        assert after == ["N 8°, 9° down", "100°"], f"closing by a double {hand.__name__}: {after}"
        after = double(tab, hand)
        assert after[1] == "67°", f"a double {hand.__name__} on the picture: {after}"
