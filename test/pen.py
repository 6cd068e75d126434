#!/usr/bin/env python3
"""A pen works as a finger does: once to look, and again to move."""
import random
import sys
import time

sys.dont_write_bytecode = True
from chromium import Window, browser, expect


def lift_away(window):
    """Takes a pen off the cave, which the page hears as its leaving."""
    window.send("Input.dispatchMouseEvent", type="mouseMoved", pointerType="pen", x=1270, y=5)


def touch(window, tile):
    window.send("Input.dispatchTouchEvent", type="touchStart", touchPoints=[window.place(tile)])
    window.send("Input.dispatchTouchEvent", type="touchEnd", touchPoints=[])


def seen(window):
    """All that the page says, once it has been drawn."""
    window.run("new Promise(done => requestAnimationFrame(() => setTimeout(done)))")
    return window.text("main")


def begin(window):
    window.start()
    for tile in ["E5", "I8", "J8"]:
        window.press(tile)
    expect(window.score, "0 | Round 2 of 24 | 0")


with browser() as chromium:
    window = Window(chromium)
    for hovers in [False, True]:
        begin(window)
        if hovers:
            window.point("F5", "pen")
        window.press("F5", "pen")
        lift_away(window)
        time.sleep(0.3)
        assert window.score() == "0 | Round 2 of 24 | 0", window.score()
        assert window.text("#gain, #loss") == "+6 salt | 3 tiles closed"
        assert window.text(".scales").endswith("Tap it again to go ahead.")
        window.press("F5", "pen")
        expect(window.score, "6 | Round 2 of 24 | 0")

    begin(window)
    window.key("h")
    window.point("C3", "pen")
    lift_away(window)
    assert "Tap it again" in seen(window), "a pen that passed over the cave dropped Hint's aim"

    begin(window)
    window.point("F5")
    expect(lambda: window.text("#gain"), "+6 salt")
    assert "Tap it again" not in window.text(".scales")
    window.press("F5")
    expect(window.score, "6 | Round 2 of 24 | 0")

    # Random taps, between which the pen may hover or lift away. Two on one tile may be a double click.
    rng = random.Random(1)
    tiles = "B6 C6 D7 D8 E5 F5 I5 J6 H5 G5".split()
    taps = [tile for tile in rng.choices(tiles, k=30) for _ in range(rng.choice([1, 2, 2, 3]))]
    window.start()
    by_finger = []
    for tile in taps:
        touch(window, tile)
        by_finger.append(seen(window))
    assert window.run("document.querySelectorAll('[role=log] li').length") >= 6

    window.start()
    for i, tile in enumerate(taps):
        if rng.random() < 0.5:
            window.point(rng.choice([tile, rng.choice(tiles)]), "pen")
        window.press(tile, "pen", count=rng.choice([1, 2]) if i > 0 and taps[i - 1] == tile else 1)
        if rng.random() < 0.5:
            lift_away(window)
        assert seen(window) == by_finger[i], f"the pen and the finger differ after {taps[:i + 1]}"
