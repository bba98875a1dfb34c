#!/usr/bin/env python3
"""They're heard whenever they can be, and otherwise the page says truly why not."""
import time

from support.chromium import fresh_browser

NO_SOUND = "This browser can't play the sound here, so they're miming."
NOT_LOADED = "The sound couldn't be loaded, so they're miming. Check your connection, and then play it again."

# Listens to whatever is sent to the speakers.
EAR = """{
    const connect = AudioNode.prototype.connect, taps = []
    AudioNode.prototype.connect = function (to, ...rest) {
        if (to instanceof AudioDestinationNode) taps.push(connect.call(this, new AnalyserNode(this.context)))
        return connect.call(this, to, ...rest)
    }
    window.isHeard = () => {
        const tap = taps.at(-1), samples = new Float32Array(2048)
        if (tap?.context.state == "running") tap.getFloatTimeDomainData(samples)
        return samples.some(sample => Math.abs(sample) > 0.01)
    }
}"""

NOTICE = "document.querySelector('.silent')?.textContent"


def open_career(tab, name="127.0.0.1"):
    tab.before_each_page(EAR)
    tab.visit("/?career=6-2k622", name)


# The pause keeps the next press from being taken for the rest of a double click.
def press(tab, *targets):
    for target in targets:
        tab.click(target)
        time.sleep(0.6)


def expect_miming(tab, reason):
    tab.wait_for(f"{NOTICE} && document.querySelector('.mouth')")
    assert tab.run(NOTICE) == reason, tab.run(NOTICE)
    assert not tab.run("isHeard()")


def expect_singing(tab):
    tab.wait_for(f"isHeard() && !{NOTICE}")
    assert not tab.run("document.querySelector('.toast, [role=alert]:not(:empty)')"), "the page told of an error"


def playing_again(presses):
    with fresh_browser() as tab:
        open_career(tab)
        tab.host.is_down = True
        press(tab, "Play")
        expect_miming(tab, NOT_LOADED)
        tab.host.is_down = False
        press(tab, *presses)
        expect_singing(tab)


def a_long_outage_and_then_another():
    with fresh_browser() as tab:
        open_career(tab)
        tab.host.is_down = True
        for line in ["first line", "second line", "bridge", "hook"] * 2:
            press(tab, f"Play from the {line}")
            expect_miming(tab, NOT_LOADED)
        tab.host.is_down = False
        press(tab, "Play from the first line")
        expect_singing(tab)

        # Once it's loaded, the sound needs no connection.
        tab.host.is_down = True
        press(tab, "Pause")
        tab.wait_for("!isHeard()")
        press(tab, "Play")
        expect_singing(tab)


def a_load_that_outlasts_its_song(does_fail):
    with fresh_browser() as tab:
        open_career(tab)
        tab.host.may_answer.clear()
        press(tab, "Play", "Play from the hook", "Pause")
        tab.host.is_down = does_fail
        tab.host.may_answer.set()
        time.sleep(1)
        tab.host.is_down = False
        press(tab, "Play")
        expect_singing(tab)


def a_browser_with_no_sound(name, script):
    with fresh_browser("--host-resolver-rules=MAP plain-http.test 127.0.0.1") as tab:
        tab.before_each_page(script)
        open_career(tab, name)
        for tab.host.is_down in True, False:
            press(tab, "Play from the hook")
            expect_miming(tab, NO_SOUND)


for presses in [
    ["Pause", "Play"],
    ["Play from the hook"],
    ["Compare the bridge"],
    ["1962: The hit single"],
    ["Sound check", "Higher"],
    ["On to 1965", ".choice"],
]:
    playing_again(presses)

a_long_outage_and_then_another()
a_load_that_outlasts_its_song(does_fail=True)
a_load_that_outlasts_its_song(does_fail=False)
a_browser_with_no_sound("plain-http.test", "")
a_browser_with_no_sound("127.0.0.1", "delete window.AudioContext")
