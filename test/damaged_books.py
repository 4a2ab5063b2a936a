#!/usr/bin/env python3
"""Restores backups, and starts an empty book, over a saved book that can't be read.

It's a script because a page test has no real limit on its storage.
"""
import itertools
import json
import sys

sys.dont_write_bytecode = True
from support.books import choose_backup, issue_two_years
from support.checks import expect, run_checks

NO_ROOM, DISCARD = "The unreadable book has to go", "Discard it"


def stored(tab):
    """The texts in the browser's storage that belong to the book, each under the end of its key."""
    texts = tab.run("return { ...localStorage }")
    return {key.split("order-book")[1]: text for key, text in texts.items() if "order-book" in key}


def store(tab, site, texts):
    tab.run(f"""
        const key = Object.keys(localStorage).find(it => it.endsWith('order-book'));
        for (const it of Object.keys(localStorage)) if (it.startsWith(key)) localStorage.removeItem(it);
        for (const [end, text] of Object.entries({json.dumps(texts)})) localStorage[key + end] = text""")
    tab.open(f"{site}/logbook")


def check_largest_book(tab, site):
    """A torn copy of the two years' book leaves no room for another, until it's discarded."""
    issue_two_years(tab, site)
    good = stored(tab)[""]
    torn = good[:-10]
    expect(len(good) > 3_000_000, f"The book has only {len(good)} characters.")
    store(tab, site, {"": torn})
    choose_backup(tab, good)
    tab.seconds_to("Restore", NO_ROOM)
    tab.seconds_to("Cancel", "couldn't be read, so this is the sample")
    expect(stored(tab) == {"": torn}, "A no didn't leave the unreadable text as it was.")
    expect("Restored." not in tab.screen(), "A book that wasn't saved was called restored.")

    choose_backup(tab, good)
    tab.seconds_to("Restore", NO_ROOM)
    tab.seconds_to(DISCARD, "Restored.")
    tab.open(f"{site}/logbook")
    expect(json.loads(stored(tab)[""])["book"] == json.loads(good)["book"], "The book isn't back.")
    expect("couldn't" not in tab.screen(), f"There's still a warning: {tab.screen()[:600]}")

    store(tab, site, {"": torn})
    tab.seconds_to("Start an empty book", "Erase and start")
    tab.seconds_to("Erase and start", NO_ROOM)
    tab.seconds_to(DISCARD, "A fresh book")
    tab.open(site)
    expect("A fresh book" in tab.screen(), f"The empty book didn't last: {tab.screen()[:600]}")


def check_every_size(tab, site):
    """Whatever the sizes, a restore is saved just if it says so, and text is only lost to a yes."""
    def book(size):
        return json.dumps({"book": {"customers": [{"name": "Wren", "note": "x" * size}]}})

    small, large, too_large = 10, 3_000_000, 6_000_000
    for is_set_aside, unread, size in itertools.product([False, True], [small, 2_400_000], [small, large, too_large]):
        case = f"With {unread} unreadable and {size} to restore"
        torn = "t" * unread
        store(tab, site, {"": book(0), ".unread": torn} if is_set_aside else {"": torn})
        choose_backup(tab, book(size))
        tab.run(f"click('Restore'); await until(() => /Restored\\.|{NO_ROOM}/.test(document.body.innerText))")
        is_asked, fits = NO_ROOM in tab.screen(), size < too_large
        expect(is_asked == (unread + size > 5_000_000), f"{case}, the page said: {tab.screen()[:600]}")
        expect(torn in stored(tab).values(), f"{case}, the text was lost without a yes.")
        if is_asked:
            tab.seconds_to(DISCARD, "Restored." if fits else "Nothing was changed")
        expect(("Restored." in tab.screen()) == fits, f"{case}, the page said: {tab.screen()[:600]}")
        tab.open(f"{site}/logbook")
        expect(("x" * size in stored(tab)[""]) == fits, f"{case}, the wrong book was kept.")
        expect((torn in stored(tab).values()) != (is_asked and fits), f"{case}, the text's fate was wrong.")


run_checks([check_largest_book, check_every_size])
