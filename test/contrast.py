#!/usr/bin/env python3
"""Whatever can be pressed can be read, in light mode and in dark."""
import pathlib
import sys

from support.chromium import fresh_browser

LEAST_CONTRAST = 4.5

# Between a highlighted row's background and another's, this is enough to be seen at a glance.
LEAST_HIGHLIGHT = 1.15


def too_faint(words):
    return [f'"{text}" has a contrast of {ratio:.2f}' for text, ratio in words if ratio < LEAST_CONTRAST]


def picking_a_singer(tab):
    tab.visit("/?career=6-222")
    tab.hover("Sound check")
    words = tab.run("colors.words(document.querySelector('button:hover'))")
    tab.click("Sound check")
    tab.click("Singer for the middle harmony")
    tab.press("ArrowDown")
    words += tab.run("colors.words(document.activeElement)")
    assert [text for text, _ in words] == ["Sound check", "Pearl", "is Marlene's rival", "Costs a favor"], words
    yield from too_faint(words)

    highlight = tab.run(f"colors.betweenBackgrounds(document.activeElement, {tab.element('[data-singer=Connie][role=option]')})")
    if highlight < LEAST_HIGHLIGHT:
        yield f"the highlighted row stands out by only {highlight:.2f}"


faults = []
for scheme in "light", "dark":
    with fresh_browser() as tab:
        tab.before_each_page((pathlib.Path(__file__).parent / "support/colors.js").read_text())
        tab.set_scheme(scheme)
        faults += [f"In {scheme} mode, {fault}." for fault in picking_a_singer(tab)]

sys.exit("\n".join(faults) or 0)
