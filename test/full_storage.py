#!/usr/bin/env python3
"""A tab goes on saving after the browser's own storage has been full. A page test's is a fake."""
from driver import Tab, expect, new_profile, open_tab, serve_site

FILL = """(() => {
    for (let size = 1 << 22, key = 0; size > 0;) {
        try { localStorage.setItem(`filler${key++}`, 'x'.repeat(size)) } catch { size >>= 1 }
    }
    return true;
})()"""
MAKE_ROOM = """Object.keys(localStorage).filter(key => key.startsWith('filler'))
    .map(key => localStorage.removeItem(key)).length"""
TOLD = "document.body.innerText.includes(`couldn't be saved`)"


def click(tab, *labels):
    tab.call("Page.bringToFront")
    for label in labels:
        tab.click(label)


site = serve_site()
with new_profile() as profile, open_tab(profile, site + "?town=7") as first:
    click(first, "Market", "Spring the traps")
    first.wait_for(FILL)
    click(first, "On to Tuesday", "Town Hall", "Spring the traps")
    first.wait_for(TOLD)
    click(first, "Dismiss")
    first.wait_for(MAKE_ROOM)

    second = Tab(first.chromium, site + "?town=8")
    click(second, "Market", "Spring the traps")
    click(first, "On to Wednesday", "Station", "Spring the traps")

    third = Tab(first.chromium, site + "?town=7")
    expect(third, "Wednesday evening")
    for tab in (first, second, third):
        button = tab.wait_for("document.querySelector('#your-counts')?.textContent")
        assert button == "Your counts (2 unfinished)", button
