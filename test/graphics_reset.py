#!/usr/bin/env python3
"""Restarts the browser's graphics, which wipes its canvases, and expects the same picture back."""
import json
import sys
import time

sys.dont_write_bytecode = True
from chromium import PATIENCE, Browser, Window

ACCELERATED = ["--use-gl=angle", "--use-angle=swiftshader", "--enable-unsafe-swiftshader",
               "--ignore-gpu-blocklist", "--enable-gpu-rasterization",
               "--disable-gpu-process-crash-limit"]

# The smallest thing that could be missing, a shard on the ground, has over a thousand.
STRAY_PIXELS = 20

COUNT_CHANGED_PIXELS = """async pictures => {
  const [before, after] = await Promise.all(pictures.map(async png => {
    const bytes = Uint8Array.from(atob(png), it => it.charCodeAt(0))
    const picture = await createImageBitmap(new Blob([bytes]))
    const pen = new OffscreenCanvas(picture.width, picture.height)
      .getContext('2d', {willReadFrequently: true})
    pen.drawImage(picture, 0, 0)
    return pen.getImageData(0, 0, picture.width, picture.height).data
  }))
  let changed = 0
  for (let at = 0; at < before.length; at += 4) {
    changed += [0, 1, 2].some(color => Math.abs(before[at + color] - after[at + color]) > 8)
  }
  return changed
}"""


def open_game(browser, repair):
    """With reduced motion the picture comes to rest, so that two can be compared."""
    window = Window(browser, shelf={"repairs": {"water": repair}})
    window.call("Emulation.setEmulatedMedia",
                features=[{"name": "prefers-reduced-motion", "value": "reduce"}])
    window.reload()
    return window


def picture_of(window):
    return window.call("Page.captureScreenshot")["data"]


def still_picture_of(window):
    deadline, last = time.monotonic() + PATIENCE, None
    while True:
        window.run("(async () => { for (let i = 0; i < 8; i++) "
                   "await new Promise(requestAnimationFrame) })()")
        picture = picture_of(window)
        if picture == last:
            return picture
        assert time.monotonic() < deadline, "the picture never came to rest"
        last = picture


def set_hidden(browser, window, is_hidden):
    frame = browser.call("Browser.getWindowForTarget", targetId=window.target)
    browser.call("Browser.setWindowBounds", windowId=frame["windowId"],
                 bounds={"windowState": "minimized" if is_hidden else "normal"})
    window.wait_for(f"document.hidden == {json.dumps(is_hidden)}")


def reset_graphics(browser, window, is_hidden):
    window.run("window.isRestored = false; document.querySelector('#stage')"
               ".addEventListener('contextrestored', () => { isRestored = true })")
    set_hidden(browser, window, is_hidden)
    browser.call("Browser.crashGpuProcess")
    if is_hidden:
        time.sleep(3)
        set_hidden(browser, window, False)
    window.wait_for("isRestored")


def expect_again(window, before):
    start = time.monotonic()
    while True:
        after, waited = picture_of(window), time.monotonic() - start
        changed = window.run(f"({COUNT_CHANGED_PIXELS})({json.dumps([before, after])})")
        if changed <= STRAY_PIXELS:
            return print(f"it was all back within {waited:.1f} s")
        assert waited < 20, f"{changed} pixels didn't come back"


def shard_in_hand(browser):
    window = open_game(browser, {"seed": 1, "seated": [4, 8]})
    window.click("Pour water")
    window.wait_for("document.querySelector('.advice').textContent.includes('runs out')")
    window.click("Ask Anansi")
    window.make_shard_lie_still()
    return window


def shard_waiting_for_its_call(browser):
    window = open_game(browser, {"seed": 1, "wager": {"entries": []}})
    window.click("Next shard")
    return window


# Between them these show every canvas. The whole window is compared, wherever it's drawn from.
for scene in [shard_in_hand, shard_waiting_for_its_call]:
    with Browser(*ACCELERATED) as browser:
        window = scene(browser)
        before = still_picture_of(window)
        for is_hidden in [False, True]:
            print(scene.__name__, "while hidden" if is_hidden else "while showing")
            reset_graphics(browser, window, is_hidden)
            expect_again(window, before)
