#!/usr/bin/env python3
"""Issues two years of statements for 40 cafés, 15 breads and 5,000 entries, in the built page.

It checks that they fit in Chromium's storage, that a month opens within two seconds, and that each
café gets its own sheets of paper. It's a script because a page test has no real clock, no paper, and
no real limit on its storage.
"""
import base64
import re
import sys

sys.dont_write_bytecode = True
from support.books import BREADS, CAFES, FIRST, MONTHS, issue_two_years, large_book, month_name, restore
from support.checks import expect, run_checks

SECONDS_TO_OPEN = 2


def check_two_years(tab, site):
    times = issue_two_years(tab, site)

    # Only what was really saved is there after loading the page again.
    tab.open(f"{site}/statements?month=2092-02")
    times["The corrected month"] = tab.seconds_to("A month earlier", f"Statements for {month_name(MONTHS)}")
    for month, seconds in times.items():
        expect(seconds < SECONDS_TO_OPEN, f"{month} took {seconds:.1f} s to open.")

    tab.seconds_to("Corner Café 40", f"Statement no. {CAFES * (MONTHS + 1)}")
    tab.run("await until(() => document.querySelector('.corrected'))")
    tab.seconds_to("Our details", "Days to pay")
    tab.run("type('Address', '9 Weir Road'); type('Days to pay', '7')")
    saving = tab.seconds_to("Save", "Saved our details.")
    sheet = tab.run("return document.querySelector('.statement').innerText")
    for text in ["7 Weir Road", "Issued on Mar 1, 2092", "Due by May 30, 2092"]:
        expect(text in sheet, f"The last statement doesn't say {text}: {sheet[:600]}")
    size = tab.run("return Object.values(localStorage).join('').length")
    print(f"The browser holds {size / 1e6:.1f} MB, and the slowest month opened in {max(times.values()):.2f} s.")
    print(f"Saving our details took {saving:.2f} s.")


def check_paper(tab, site):
    """Statements that would all fit on one sheet get one each, after the month's totals."""
    book = large_book()
    book["entries"] = book["entries"][:BREADS + 3]
    for entry in book["entries"][BREADS:]:
        entry["change"]["lines"] = [{**entry["change"]["lines"][0], "days": {"first": FIRST, "last": FIRST}}]
    restore(tab, site, book)
    tab.open(f"{site}/statements?month=2090-01")
    sheets = len(re.findall(rb"/Type /Page\b", base64.b64decode(tab.call("Page.printToPDF")["data"])))
    expect(sheets == 4, f"The totals and three statements took {sheets} sheets.")


run_checks([check_paper, check_two_years])
