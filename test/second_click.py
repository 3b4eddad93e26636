#!/usr/bin/env python3
"""The second half of a double click neither skips an evening nor files a report.

Stet itself drops that click if the first half was on another control, so a page test passes with or
without the page's own guards. Here the first half lands on a heading, and only those guards can stop
the second. A page test can't do that, so this drives the built site.
"""
from driver import expect, new_profile, open_tab, serve_site


def play(tab):
    tab.click("Market")
    tab.click("Spring the traps")
    tab.click("Monday evening")
    tab.click("On to Tuesday", count=2)
    expect(tab, "Monday evening")

    tab.click("On to Tuesday")
    tab.click("Market")
    tab.click("Spring the traps")
    tab.click("Report early")
    tab.click("Your report to the council")
    tab.click("File the report", count=2)
    expect(tab, "Your report to the council")
    tab.click("File the report")
    tab.wait_for("document.querySelector('#verdict')")


with new_profile() as profile, open_tab(profile, serve_site() + "?town=7") as tab:
    play(tab)
