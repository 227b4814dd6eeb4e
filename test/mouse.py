#!/usr/bin/env python3
"""Tries what a page test's mouse can't do: its middle button, and its wheel with Ctrl held."""
import sys

sys.dont_write_bytecode = True
from chromium import Browser, Window

# Where one of the Water pot's shards lies, as shares of the stage's width and height.
ACROSS, DOWN = 0.084, 0.455

CTRL = 2
READY = "Its curve and its edges agree. Press it in!"


def send(window, event, **details):
    """Returns once the page has had the event. A wheel's comes a little late."""
    stage = window.run("document.querySelector('#stage').getBoundingClientRect().toJSON()")
    x, y = stage["x"] + ACROSS * stage["width"], stage["y"] + DOWN * stage["height"]
    name = {"mousePressed": "pointerdown", "mouseReleased": "pointerup", "mouseWheel": "wheel"}
    window.run(f"window.isHeard = false; addEventListener('{name[event]}', "
               "() => requestAnimationFrame(() => { isHeard = true }), {once: true, capture: true})")
    window.call("Input.dispatchMouseEvent", type=event, x=x, y=y, **details)
    window.wait_for("isHeard")


def expect_advice(window, start, after):
    advice = window.text(".advice")
    assert advice.startswith(start), f"after {after}, it says {advice!r}"


def only_the_left_button_takes_a_shard(window):
    for button, advice in [("right", "Anansi’s pot has fallen"),
                           ("middle", "Anansi’s pot has fallen"),
                           ("left", "It rocks.")]:
        for event in ["mousePressed", "mouseReleased"]:
            send(window, event, button=button, clickCount=1)
        expect_advice(window, advice, f"the {button} button")


def the_wheel_counts_nothing_with_ctrl_held(window):
    window.click("Ask Anansi")
    window.make_shard_lie_still()
    expect_advice(window, READY, "laying the shard")
    for pixels, keys, advice in [(100, CTRL, READY),
                                 (30, 0, READY),
                                 (30, 0, "It rocks. Spin it until its bands lie level.")]:
        send(window, "mouseWheel", deltaX=0, deltaY=pixels, modifiers=keys)
        expect_advice(window, advice, f"{pixels} pixels")


for case in [only_the_left_button_takes_a_shard, the_wheel_counts_nothing_with_ctrl_held]:
    with Browser() as browser:
        case(Window(browser))
