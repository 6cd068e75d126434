#!/usr/bin/env python3
"""Two windows share a game, and the one that isn't being touched is slow.

Chromium tells a window of another's saves only once it's idle. So a slow one that has been choosing
Slate's reply still finds the old game in its storage, which no page test can imitate.
"""
import sys
import time

sys.dont_write_bytecode = True
from chromium import Window, browser, expect


def standing(window):
    return window.score(), window.run("document.querySelectorAll('[role=log] li').length")


def expect_to_stay(windows, wanted):
    for _ in range(2):
        for window in windows:
            expect(lambda: standing(window), wanted, within=10)
        time.sleep(1)


with browser() as chromium:
    used, idle = Window(chromium), Window(chromium)

    def begin(slowdown, opener):
        used.start("matriarch")
        expect(lambda: standing(idle), ("0 | Round 1 of 24 | 0", 0))
        idle.send("Emulation.setCPUThrottlingRate", rate=slowdown)
        opener.press("C6")
        expect(lambda: standing(used), ("3 | Round 2 of 24 | 0", 2))

    # The slow window is left alone from the start, or else from just after it made the first move.
    for slowdown, opener in [(2, used), (4, used), (6, used), (6, idle)]:
        begin(slowdown, opener)
        time.sleep(0.1)
        used.press("D7")
        expect_to_stay([used, idle], ("6 | Round 3 of 24 | 6", 4))

        begin(slowdown, opener)
        used.key("u")
        expect_to_stay([used, idle], ("0 | Round 1 of 24 | 0", 0))
