#!/usr/bin/env -S python3 -B
"""Reads the screen back in high contrast mode, where the browser drops a page's backgrounds."""
from chromium import open_orchard

SWATCHES = [f".swatches li:nth-child({n}) span" for n in range(1, 7)]


def force_colors(tab, scheme):
    """The scheme is "light" or "dark", or None for the page's own colors."""
    features = {"forced-colors": "active", "prefers-color-scheme": scheme} if scheme else {}
    tab.ask(
        "Emulation.setEmulatedMedia",
        features=[{"name": name, "value": value} for name, value in features.items()],
    )


def is_hatched(colors):
    """Whether they're dark stripes, 20 pixels apart or less, and nothing else."""
    for start in range(0, len(colors) - 20, 20):
        greens = [green for _, green, _ in colors[start:start + 20]]
        if max(greens) > 60 or max(greens) - min(greens) < 6:
            return False
    return True


def expect_blind_past(tab, selector, down, field, span):
    row = tab.row_on_screen(selector, down)
    blind = round(len(row) * (span - field) / span / 2)
    assert is_hatched(row[1:blind - 1]), f"{selector} isn't hatched on the left"
    assert is_hatched(row[1 - blind:-1]), f"{selector} isn't hatched on the right"
    for edge in row[blind + 2:blind + 30], row[-blind - 30:-blind - 2]:
        assert not is_hatched(edge), f"{selector} is hatched where it should see"


def swatch_colors(tab):
    return [tab.row_on_screen(swatch, 0.5)[10] for swatch in SWATCHES]


def words_in_the_pages_colors(tab):
    words = tab.each("main *", """
      [...it.childNodes].some(node => node.nodeType == Node.TEXT_NODE && node.data.trim())
        && getComputedStyle(it).forcedColorAdjust == "none" && it.textContent
    """)
    return list(filter(None, words))


with open_orchard(1280, 800) as tab:
    for animal, field in ("dog", 240), ("bee", 280), ("snail", 140), ("pigeon", 320):
        force_colors(tab, None)
        if animal == "pigeon":
            tab.reload()
        else:
            tab.click(f"[aria-label='Look for the {animal}']")
            tab.click(".caption button")
            tab.wait_for(f"#view[aria-label*={animal}]")
        tab.settle()
        usual = swatch_colors(tab)
        for scheme in None, "light", "dark":
            force_colors(tab, scheme)
            expect_blind_past(tab, "#strip", 0.2, field, span=360)
            assert swatch_colors(tab) == usual, f"the {animal}'s swatches aren't {usual}"

    # These are a comparison's pictures, and then its snapshot's.
    tab.press("-", "-", "-", "c")
    tab.click("dialog form button")
    for keys in [], ["Escape", "a"]:
        tab.press(*keys)
        tab.settle()
        for scheme in None, "light", "dark":
            force_colors(tab, scheme)
            for eyes, field in ("bee", 280), ("dog", 240), ("snail", 140):
                expect_blind_past(tab, f".plate-{eyes}", 0.3, field, span=320)
            assert words_in_the_pages_colors(tab) == []
