#!/usr/bin/env python3
"""Each scene looks as it did, after the browser resets its graphics. A page test can't wipe a canvas.

The driver asks for less motion, so no animation paints anything again by luck. This compares pictures
of the window, because reading a canvas can move it off the GPU, where a reset wouldn't reach it.
"""
import json
import sys
import time

from driver import new_profile, open_tab, serve_site

GPU = [
    "--enable-gpu", "--use-angle=swiftshader", "--enable-unsafe-swiftshader",
    "--ignore-gpu-blocklist", "--enable-gpu-rasterization",
]

# This only listens, to be sure that the browser has wiped every canvas and handed it back.
LISTEN = """window.restored = new Set();
    document.addEventListener('contextrestored', event => restored.add(event.target), true); true"""
ALL_RESTORED = "[...document.querySelectorAll('canvas')].every(canvas => restored.has(canvas))"

# The GPU doesn't always smooth an edge in the same way, so this gives the largest difference, out of
# 255, between two pictures' average colors over squares of 8 px.
DIFFERENCE = """async pictures => {
    const [first, second] = await Promise.all(pictures.map(async text => {
        const image = await createImageBitmap(new Blob([Uint8Array.from(atob(text), it => it.charCodeAt())]));
        const pen = new OffscreenCanvas(image.width, image.height).getContext('2d', { willReadFrequently: true });
        pen.drawImage(image, 0, 0);
        return pen.getImageData(0, 0, image.width, image.height);
    }));
    const across = Math.ceil(first.width / 8), sums = new Int32Array(4 * across * Math.ceil(first.height / 8));
    first.data.forEach((value, at) => {
        const x = (at >> 2) % first.width, y = (at >> 2) / first.width;
        sums[4 * ((y >> 3) * across + (x >> 3)) + at % 4] += value - second.data[at];
    });
    return sums.reduce((most, sum) => Math.max(most, Math.abs(sum) / 64), 0);
}"""

MONDAY = ["Market", "Spring the traps"]
SCENES = {
    "the first morning": ["Market"],
    "an evening's regulars": [*MONDAY, "On to Tuesday", *MONDAY, "Regulars"],
    "the verdict": [*MONDAY, "Report early", "File the report"],
}


def picture(tab):
    return tab.call("Page.captureScreenshot")["data"]


def settled_picture(tab):
    last = None
    while (latest := picture(tab)) != last:
        last = latest
        time.sleep(1)
    return latest


def looks_like(tab, before):
    script = f"({DIFFERENCE})({json.dumps([before, picture(tab)])})"
    return tab.call("Runtime.evaluate", expression=script, awaitPromise=True)["result"]["value"] <= 8


def comes_back(tab):
    before = settled_picture(tab)
    tab.wait_for(LISTEN)
    tab.call("Browser.crashGpuProcess")
    tab.wait_for(ALL_RESTORED)
    deadline = time.monotonic() + 20
    while not looks_like(tab, before):
        if time.monotonic() > deadline:
            return False
    return True


# Chromium gives up on a GPU that keeps crashing, so each scene has its own.
address = serve_site(seconds=240) + "?town=7"
changed = []
for scene, steps in SCENES.items():
    with new_profile() as profile, open_tab(profile, address, GPU) as tab:
        for step in steps:
            tab.click(step)
        if not comes_back(tab):
            changed.append(scene)

if changed:
    sys.exit(f"these didn't come back: {', '.join(changed)}")
