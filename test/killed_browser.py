#!/usr/bin/env python3
"""A count outlasts a browser that's killed. A page test can't kill one, so this drives the built site."""
import time

from driver import expect, new_profile, open_tab, serve_site

address = serve_site() + "?town=7"
with new_profile() as profile:
    with open_tab(profile, address) as tab:
        tab.click("Market")
        tab.click("Spring the traps")
        tab.click("Report early")
        tab.click("File the report")
        verdict = tab.wait_for("document.querySelector('.desk:has(#verdict)')?.innerText")
        time.sleep(2)

    with open_tab(profile, address) as tab:
        # What the crash took comes back a moment after the page opens.
        deadline = time.monotonic() + 20
        while tab.heading() != "There are 330 pigeons." and time.monotonic() < deadline:
            time.sleep(0.1)
        expect(tab, "There are 330 pigeons.")
        assert tab.wait_for("document.querySelector('.desk').innerText") == verdict
