#!/usr/bin/env -S python3 -B
"""Crashes Chromium's GPU process, as a driver's reset would, and waits for the pictures."""
from chromium import open_orchard, within

# These accelerate the canvases, on a GPU that's drawn in software.
ACCELERATED = [
    "--enable-gpu", "--use-angle=swiftshader", "--enable-unsafe-swiftshader",
    "--ignore-gpu-blocklist", "--enable-gpu-rasterization",
]


def place(tab):
    return tab.texts("nav [aria-current], #count, #direction, #span")


def crash(tab):
    tab.run("addEventListener('contextlost', () => window.isLost = true, true); isLost = false")
    tab.ask_browser("Browser.crashGpuProcess")
    assert within(20, lambda: tab.run("isLost")), "the crash cost no canvas its pixels"


def expect_pictures(tab, right, what):
    def wrong():
        # A GPU and a CPU round differently as they scale a picture.
        pairs = enumerate(zip(tab.pictures(), right, strict=True))
        return [i for i, (a, b) in pairs if max(abs(x - y) for x, y in zip(a, b)) > 8]

    assert within(20, lambda: not wrong()), f"{what}: canvases {wrong()} of {len(right)} are wrong"


def after_finding_the_windfalls(flags):
    with open_orchard(1280, 800, flags) as tab:
        tab.press("h", "Enter")
        tab.wait_for("dialog")
        tab.settle()
        with_album = tab.pictures()
        tab.press("Escape")
        crash(tab)
        expect_pictures(tab, with_album[:2], "the picture and the strip")
        assert place(tab) == ["Pigeon", "1/12", "NW 334°, 24° down", "33°"], place(tab)
        tab.press("a")
        expect_pictures(tab, with_album, "the album, opened afterward")


def saved(tab):
    return tab.run("({...localStorage})")


def whatever_is_open(flags):
    """Every canvas on the page has to end as it would have with no crash."""
    with open_orchard(480, 400, flags) as tab:
        tab.press("h", "Enter", "c")
        tab.click("dialog form button")
        tab.settle()
        comparison, was = tab.pictures(), (place(tab), saved(tab))
        crash(tab)
        expect_pictures(tab, comparison, "an open comparison")

        # Most of these are below the window.
        tab.press("Escape", "a")
        tab.settle()
        album = tab.pictures()
        assert (len(comparison), len(album)) == (6, 10)
        crash(tab)
        expect_pictures(tab, album, "an open album")
        assert (place(tab), saved(tab)) == was

        tab.reload()
        tab.press("a")
        tab.click("[aria-label='Go there: Windfall apples']")
        tab.press("a")
        tab.wait_for(".stage:not(:has(.waiting))")
        crash(tab)
        tab.settle()
        expect_pictures(tab, album, "an album that was still being painted")
        assert (place(tab), saved(tab)) == was and not tab.texts("[role=alert]")


def when_a_canvas_stays_lost():
    """No crash keeps one from Chromium for good, so here the page is only told that it has."""
    def tell(selector, event):
        tab.each(selector, f"""{{
          it.getContext("2d").isContextLost = () => {event!r} == "contextlost"
          it.dispatchEvent(new Event({event!r}))
        }}""")

    def says_to_reload():
        return tab.each("[role=alert]", """{
          const box = it.getBoundingClientRect()
          const front = document.elementFromPoint(box.x + box.width / 2, box.y + box.height / 2)
          return it.contains(front) && it.textContent.includes("Reload the page")
        }""") == [True]

    with open_orchard(480, 400) as tab:
        tell("#view", "contextlost")
        assert within(20, says_to_reload), "the picture is gone, with no message"
        for keys in ["c"], ["Escape", "a"], ["Escape"]:
            tab.press(*keys)
            assert within(20, says_to_reload), f"the message doesn't show after {keys}"
        tell("#view", "contextrestored")
        assert within(20, lambda: not tab.texts("[role=alert]"))


for flags in ACCELERATED, []:
    after_finding_the_windfalls(flags)
    whatever_is_open(flags)
when_a_canvas_stays_lost()
