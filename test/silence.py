#!/usr/bin/env python3
"""They're heard whenever they can be, and otherwise the page says truly why not."""
from support.chromium import fresh_browser

NOT_LOADED = "The sound couldn't be loaded, so they're miming. Check your connection, and then play it again."

# Listens to whatever is sent to the speakers.
EAR = """{
    const connect = AudioNode.prototype.connect, taps = []
    AudioNode.prototype.connect = function (to, ...rest) {
        if (to instanceof AudioDestinationNode) taps.push(connect.call(this, new AnalyserNode(this.context)))
        return connect.call(this, to, ...rest)
    }
    window.isHeard = () => {
        const tap = taps.at(-1), samples = new Float32Array(2048)
        if (tap?.context.state == "running") tap.getFloatTimeDomainData(samples)
        return samples.some(sample => Math.abs(sample) > 0.01)
    }
}"""

NOTICE = "document.querySelector('.silent')?.textContent"


def open_career(tab):
    tab.before_each_page(EAR)
    tab.visit("/?career=6-2k622")


def expect_miming(tab, reason):
    tab.wait_for(f"{NOTICE} && document.querySelector('.mouth')")
    assert tab.run(NOTICE) == reason, tab.run(NOTICE)
    assert not tab.run("isHeard()")


def expect_singing(tab):
    tab.wait_for(f"isHeard() && !{NOTICE}")


with fresh_browser() as tab:
    open_career(tab)
    tab.host.is_down = True
    tab.click("Play")
    expect_miming(tab, NOT_LOADED)
    tab.host.is_down = False
    tab.click("Pause")
    tab.click("Play")
    expect_singing(tab)
