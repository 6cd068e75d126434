#!/usr/bin/env python3
"""A pen works as a finger does: once to look, and again to move."""
import sys
import time

sys.dont_write_bytecode = True
from chromium import Window, browser, expect


def lift_away(window):
    """Takes a pen off the cave, which the page hears as its leaving."""
    window.send("Input.dispatchMouseEvent", type="mouseMoved", pointerType="pen", x=1270, y=5)


def begin(window):
    window.start()
    for tile in ["E5", "I8", "J8"]:
        window.press(tile)
    expect(window.score, "0 | Round 2 of 24 | 0")


with browser() as chromium:
    window = Window(chromium)
    for hovers in [False, True]:
        begin(window)
        if hovers:
            window.point("F5", "pen")
        window.press("F5", "pen")
        lift_away(window)
        time.sleep(0.3)
        assert window.score() == "0 | Round 2 of 24 | 0", window.score()
        assert window.text("#gain, #loss") == "+6 salt | 3 tiles closed"
        assert window.text(".scales").endswith("Tap it again to go ahead.")
        window.press("F5", "pen")
        expect(window.score, "6 | Round 2 of 24 | 0")

    begin(window)
    window.point("F5")
    expect(lambda: window.text("#gain"), "+6 salt")
    assert "Tap it again" not in window.text(".scales")
    window.press("F5")
    expect(window.score, "6 | Round 2 of 24 | 0")
