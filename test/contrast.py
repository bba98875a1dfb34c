#!/usr/bin/env python3
"""Whatever can be pressed can be read, in light mode and in dark."""
import itertools
import pathlib
import sys

from support.chromium import CONTROLS, fresh_browser

LEAST_CONTRAST = 4.5

# Between a highlighted row's background and another's, this is enough to be seen at a glance.
LEAST_HIGHLIGHT = 1.15


def too_faint(words):
    return [f'"{text}" has a contrast of {ratio:.2f}' for text, ratio in words if ratio < LEAST_CONTRAST]


def picking_a_singer(tab):
    tab.visit("/?career=6-222")
    tab.hover("Sound check")
    words = tab.run("colors.words(document.querySelector('button:hover'))")
    tab.click("Sound check")
    tab.click("Singer for the middle harmony")
    tab.press("ArrowDown")
    words += tab.run("colors.words(document.activeElement)")
    assert [text for text, _ in words] == ["Sound check", "Pearl", "is Marlene's rival", "Costs a favor"], words
    yield from too_faint(words)

    highlight = tab.run(f"colors.betweenBackgrounds(document.activeElement, {tab.element('[data-singer=Connie][role=option]')})")
    if highlight < LEAST_HIGHLIGHT:
        yield f"the highlighted row stands out by only {highlight:.2f}"


STATES = {
    "at rest": [],
    "under the pointer": ["hover"],
    "pressed": ["hover", "active", "focus"],
    "pressed by a key": ["active", "focus", "focus-visible"],
    "highlighted by the pointer": ["hover", "focus"],
    "highlighted by a key": ["focus", "focus-visible"],
}

ENABLED = f":is({CONTROLS}):not(:disabled, [aria-disabled=true])"


def every_control(tab, screen):
    """Puts all that can be pressed into each state at once, whatever it is. That can open a tooltip,
    so the next screen has to be loaded afresh."""
    page = tab.send("DOM.getDocument", depth=0)["root"]["nodeId"]
    controls = tab.send("DOM.querySelectorAll", nodeId=page, selector=ENABLED)["nodeIds"]
    for state, classes in STATES.items():
        for control in controls:
            tab.send("CSS.forcePseudoState", nodeId=control, forcedPseudoClasses=classes)
        words = tab.run(f"[...document.querySelectorAll('{ENABLED}')].flatMap(colors.words)")
        assert words, f"{screen} has nothing to press"
        yield from (f"{fault} {state}, in {screen}" for fault in too_faint(words))


def screen_after(tab, address, presses, sign):
    tab.visit(address)
    for press in presses:
        tab.click(press)
    tab.element(sign)
    yield from every_control(tab, ", then ".join([address, *presses]))


def every_year(tab):
    # This career has a walk-out to warn of, favors to ask for, and a sound check to repeat.
    steps = ["2k62", "2", "2", "1ha", "0", "0", "0", "0", "0", "0", "0"]
    for count in range(len(steps) + 1):
        address = "/?career=6-" + "".join(steps[:count])
        yield from screen_after(tab, address, [], ".performance")
        if count > 0:
            yield from screen_after(tab, address, ["Sound check", "Singer for the middle harmony"], "[role=option]")
        if count < len(steps):
            yield from screen_after(tab, address, [".timeline button:enabled:not(.made)"], ".choice")


def passing_moments(tab):
    tab.run("""localStorage.career = '{"seed":6,"choices":[2,2,2]}'""")
    yield from screen_after(tab, "/", ["Compare the hook"], ".compare [aria-current=true]")
    yield from screen_after(tab, "/", ["Play from the bridge"], ".lines [aria-current=true]")
    yield from screen_after(tab, "/", ["New group, new song"], "dialog[open]")

    # A real recording could be over before it was measured.
    tab.visit("/")
    tab.run(f"{tab.element('Download this performance')}.ariaBusy = true")
    yield from every_control(tab, "a recording")

    # A toast stays for as long as the pointer is on it.
    tab.visit("/")
    tab.click("Copy a link")
    tab.hover(".toast")
    yield from every_control(tab, "a toast")


faults = []
for scheme in "light", "dark":
    with fresh_browser() as tab:
        tab.before_each_page((pathlib.Path(__file__).parent / "support/colors.js").read_text())
        tab.set_scheme(scheme)
        tab.send("DOM.enable")
        tab.send("CSS.enable")
        found = itertools.chain(picking_a_singer(tab), every_year(tab), passing_moments(tab))
        faults += [f"In {scheme} mode, {fault}." for fault in found]

sys.exit("\n".join(faults) or 0)
