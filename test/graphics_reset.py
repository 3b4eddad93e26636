#!/usr/bin/env python3
"""What's painted comes back after the browser resets its graphics. A page test can't wipe a canvas."""
import sys
import time

from driver import new_profile, open_tab, serve_site

GPU = [
    "--enable-gpu", "--use-angle=swiftshader", "--enable-unsafe-swiftshader",
    "--ignore-gpu-blocklist", "--enable-gpu-rasterization",
]

# The test only listens, to learn that the browser has wiped a canvas and handed it back.
LISTEN = "document.addEventListener('contextrestored', () => window.restored = true, true); true"
SKY = "document.querySelector('#backdrop').getContext('2d').getImageData(9, 9, 1, 1).data[3] + ''"

with new_profile() as profile, open_tab(profile, serve_site() + "?town=7", GPU) as tab:
    tab.click("Market")
    tab.wait_for(LISTEN)
    tab.call("Browser.crashGpuProcess")
    tab.wait_for("window.restored")
    time.sleep(2)
    if tab.wait_for(SKY) != "255":
        sys.exit("the sky is blank")
