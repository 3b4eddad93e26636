#!/usr/bin/env python3
"""After a crash, the site's plain address leads back to the count. A page test can't kill a browser."""
import time

from driver import expect, new_profile, open_tab, serve_site

site = serve_site()
with new_profile() as profile:
    with open_tab(profile, site + "?town=7") as tab:
        for label in ("Town Hall", "Old General", "Market", "Church Yard", "Spring the traps"):
            tab.click(label)
        time.sleep(2)

    with open_tab(profile, site) as tab:
        opened_on = tab.wait_for("location.search")
        button = tab.wait_for("document.querySelector('#your-counts')?.textContent")
        assert button == "Your counts (1 unfinished)", button
        assert tab.wait_for("location.search") == opened_on, "the page changed town by itself"

        tab.click(button)
        tab.click("Great Roostford Town 7")
        expect(tab, "Monday evening")
        assert tab.wait_for("location.search") == "?town=7"
        assert tab.wait_for("document.querySelector('#banded').textContent") == "51"
