#!/usr/bin/env -S python3 -B
"""Crashes Chromium's GPU process, as a driver's reset would, and waits for the pictures."""
from chromium import open_orchard, within

# These accelerate the canvases, on a GPU that's drawn in software.
ACCELERATED = [
    "--enable-gpu", "--use-angle=swiftshader", "--enable-unsafe-swiftshader",
    "--ignore-gpu-blocklist", "--enable-gpu-rasterization",
]


def place(tab):
    return tab.texts("nav [aria-current], #count, #direction, #span")


def crash(tab):
    tab.run("addEventListener('contextlost', () => window.isLost = true, true); isLost = false")
    tab.ask_browser("Browser.crashGpuProcess")
    assert within(20, lambda: tab.run("isLost")), "the crash cost no canvas its pixels"


def expect_pictures(tab, right, what):
    def wrong():
        # A GPU and a CPU round differently as they scale a picture.
        pairs = enumerate(zip(tab.pictures(), right, strict=True))
        return [i for i, (a, b) in pairs if max(abs(x - y) for x, y in zip(a, b)) > 8]

    assert within(20, lambda: not wrong()), f"{what}: canvases {wrong()} of {len(right)} are wrong"


def after_finding_the_windfalls(flags):
    with open_orchard(1280, 800, flags) as tab:
        tab.press("h", "Enter")
        tab.wait_for("dialog")
        tab.settle()
        with_album = tab.pictures()
        tab.press("Escape")
        crash(tab)
        expect_pictures(tab, with_album[:2], "the picture and the strip")
        assert place(tab) == ["Pigeon", "1/12", "NW 334°, 24° down", "33°"], place(tab)
        tab.press("a")
        expect_pictures(tab, with_album, "the album, opened afterward")


for flags in ACCELERATED, []:
    after_finding_the_windfalls(flags)
