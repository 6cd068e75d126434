#!/usr/bin/env python3
"""The browser's graphics restart, which wipes every canvas, and the cave has to come back by itself."""
import sys
import time

sys.dont_write_bytecode = True
from chromium import Window, browser, expect


def color(window, tile, dx, dy):
    """A pixel of the canvas. The offsets are from a tile's middle, in hundredths of a tile."""
    x, y = (ord(tile[0]) - ord("A") + 1) * 100 + dx, int(tile[1:]) * 100 + 10 + dy
    return window.run(f"""{{
        const canvas = document.querySelector('canvas'), scale = canvas.width / 1300;
        const copy = new OffscreenCanvas(1, 1).getContext('2d', {{willReadFrequently: true}});
        copy.drawImage(canvas, {x} * scale, {y} * scale, 1, 1, 0, 0, 1, 1);
        [...copy.getImageData(0, 0, 1, 1).data]
    }}""")


def tints(window, tiles):
    def tint(red, green, _, opacity):
        if opacity < 255:
            return "blank"
        return "plain" if red < 110 else "amber" if green > red * 2 / 3 else "red"

    return {tint(*color(window, tile, -41, -41)) for tile in tiles.split()}


def picture(window):
    """The whole canvas, at five pixels to a tile."""
    return window.run("""{
        const copy = new OffscreenCanvas(65, 54).getContext('2d', {willReadFrequently: true});
        copy.imageSmoothingQuality = 'high';
        copy.drawImage(document.querySelector('canvas'), 0, 0, 65, 54);
        [...copy.getImageData(0, 0, 65, 54).data]
    }""")


def restart_graphics(window, meanwhile=lambda: None):
    window.run("""
        window.isRestored = false;
        document.querySelector('canvas').addEventListener('contextrestored', () => isRestored = true)
    """)
    window.browser.send("Browser.crashGpuProcess")
    meanwhile()
    expect(lambda: window.run("isRestored"), True)
    time.sleep(1)


for reduced_motion in [True, False]:
    with browser() as chromium:
        window = Window(chromium, reduced_motion)
        window.start()
        for tile in ["E5", "I8", "J8", "F5"]:
            window.press(tile)
        expect(window.score, "6 | Round 2 of 24 | 0")
        time.sleep(4)  # The dust has to settle.

        restart_graphics(window)
        assert tints(window, "G3 G4 H4 H5") == {"plain"}, tints(window, "G3 G4 H4 H5")
        for tile in ["G5", "H6"]:
            window.point(tile)
            time.sleep(0.3)
        expect(lambda: tints(window, "F3 E4 F4 E5 F5"), {"amber"})
        expect(lambda: tints(window, "G3 G4 H4 H5"), {"plain"})

# Whatever is kept from frame to frame, and whatever happens while the canvas is away, every part of the
# picture has to end up as a reload would paint it.
for name, meanwhile in {
    "nothing": lambda window: None,
    "a dig": lambda window: window.press("C6"),
    "a lesson": lambda window: window.run("document.querySelector('#state button').click()"),
}.items():
    with browser() as chromium:
        window = Window(chromium)
        window.start()
        restart_graphics(window)
        restart_graphics(window, lambda: meanwhile(window))
        restored = picture(window)
        window.load()
        time.sleep(0.5)
        difference = max(abs(a - b) for a, b in zip(restored, picture(window)))
        assert difference <= 8, f"after {name}, a pixel is off by {difference} of 255"
