#!/usr/bin/env python3
"""Issues two years of statements for 40 cafés, 15 breads and 5,000 entries, in the built page.

It checks that they fit in Chromium's storage, that a month opens within two seconds, that each café
gets its own sheets of paper, and that the book can be restored once it's been damaged. It's a script
because a page test has no real clock, no paper, and no real limit on its storage.
"""
import base64
import datetime
import functools
import http.server
import itertools
import json
import os
import random
import re
import shutil
import subprocess
import sys
import tempfile
import threading

CAFES, BREADS, ENTRIES, MONTHS = 40, 15, 5000, 24
SECONDS_TO_OPEN = 2


def day_of(year, month):
    return (datetime.date(year, month, 1) - datetime.date(1970, 1, 1)).days


# The page never goes by an earlier time than its book's, so this is today whatever the clock says.
FIRST, TODAY, FOREVER = day_of(2090, 1), day_of(2092, 3), 2_932_896


def large_book():
    """Every café takes every bread on every day, and each kind of entry is spread over the years."""
    rng = random.Random(1)

    def entry(change, day, overrules=False):
        return {
            "change": change, "note": "Burnt" if change["kind"] == "credit" else "",
            "written": {"day": day, "minute": 600}, "first_open": [day + 2] * BREADS,
            "overrules": overrules,
        }

    def weekly(cafe, breads, first):
        days = {"first": first, "last": FOREVER}
        lines = [
            {"product": bread, "week": [rng.randint(10, 150) for _ in range(7)], "days": days, "starts": first}
            for bread in breads
        ]
        return {"kind": "weekly", "customer": cafe, "lines": lines}

    def price(cafe, bread, first):
        cents = rng.randint(50, 1200)
        whose = {} if cafe is None else {"customer": cafe}
        return {"kind": "price", **whose, "product": bread, "from": first, "price": cents / 100}

    entries = [entry(price(None, bread, FIRST), FIRST - 5) for bread in range(BREADS)]
    entries += [entry(weekly(cafe, range(BREADS), FIRST), FIRST - 5) for cafe in range(CAFES)]
    for day in sorted(rng.randrange(FIRST + 1, TODAY) for _ in range(ENTRIES - len(entries))):
        cafe, bread, soon = rng.randrange(CAFES), rng.randrange(BREADS), day + rng.randint(0, 9)
        line = {"product": bread, "quantity": rng.randint(1, 200)}
        weights, changes = zip(
            (60, {"kind": "once", "customer": cafe, "day": soon, "lines": [line]}),
            (25, weekly(cafe, rng.sample(range(BREADS), 2), soon)),
            (3, {"kind": "pause", "customer": cafe, "days": {"first": soon, "last": soon + 4}, "is_away": True}),
            (0.5, {"kind": "holiday", "days": {"first": soon, "last": soon}, "opening": "closed"}),
            (3.5, price(None, bread, soon)),
            (3, price(cafe, bread, soon)),
            (5, {"kind": "credit", "customer": cafe, "product": bread, "day": day - 1, "pieces": 1}),
        )
        change = rng.choices(changes, weights)[0]
        entries.append(entry(change, day, overrules=change["kind"] == "once" and soon < day + 2))

    recipe = {"shape": "boule", "tray": 12, "cutoff": {"days_before": 2, "minute": 720}}
    return {
        "customers": [{"name": f"Corner Café {n + 1}", "address": f"{n + 1} Canal Street"} for n in range(CAFES)],
        "products": [{"recipe": {"name": f"Country loaf {n + 1}", **recipe}} for n in range(BREADS)],
        "entries": entries,
        "details": {
            "name": "Riverside Bakery", "address": "7 Weir Road", "how_to_pay": "Pay the driver by check.",
            "days_to_pay": 90,
        },
        "amended_at": {"day": TODAY, "minute": 540},
    }


class Site(http.server.SimpleHTTPRequestHandler):
    def translate_path(self, path):
        found = super().translate_path(path)
        return found if os.path.isfile(found) else super().translate_path("/index.html")

    def log_message(self, *_):
        pass


class Chromium:
    """One tab, driven through the DevTools pipe."""

    def __init__(self, program, profile, mode):
        (commands, self.commands), (replies, their_replies) = os.pipe(), os.pipe()
        flags = f"{mode} --no-sandbox --remote-debugging-pipe --user-data-dir={profile} about:blank"
        self.process = subprocess.Popen(
            ["sh", "-c", f'exec "$0" {flags} 3<&0 4>&1 >/dev/null 2>&1', program],
            stdin=commands, stdout=their_replies,
        )
        os.close(their_replies)
        self.replies, self.unread, self.count, self.session = replies, b"", 0, {}
        target = self.call("Target.createTarget", url="about:blank")
        self.session = self.call("Target.attachToTarget", flatten=True, **target)

    def call(self, method, **params):
        self.count += 1
        command = {"id": self.count, "method": method, "params": params, **self.session}
        with open(self.commands, "wb", closefd=False) as pipe:
            pipe.write(json.dumps(command).encode() + b"\0")
        while True:
            while b"\0" not in self.unread:
                self.unread += os.read(self.replies, 1 << 20) or sys.exit("Chromium has stopped.")
            text, self.unread = self.unread.split(b"\0", 1)
            reply = json.loads(text)
            if reply.get("id") == self.count:
                return reply["result"] if "result" in reply else sys.exit(f"{method}: {reply}")

    def run(self, code):
        reply = self.call(
            "Runtime.evaluate", expression=f"(async () => {{ {HELPERS} {code} }})()",
            awaitPromise=True, returnByValue=True,
        )
        if "exceptionDetails" in reply:
            sys.exit(f"{code[:200]}: {reply['result'].get('description')}")
        return reply["result"].get("value")

    def open(self, address):
        self.call("Page.navigate", url=address)
        self.run("await until(() => document.querySelector('h1'))")

    def seconds_to(self, label, awaited):
        """Clicks something, and times how long it is until the screen has the text."""
        return self.run(f"""
            const start = performance.now();
            click({json.dumps(label)});
            await until(() => document.body.innerText.includes({json.dumps(awaited)}));
            await new Promise(done => requestAnimationFrame(() => setTimeout(done)));
            return (performance.now() - start) / 1000""")


HELPERS = """
    const until = async test => {
      for (let tries = 0; !test(); tries++) {
        if (tries > 3000) throw Error(`Gave up on ${test}: ${document.body.innerText.slice(0, 600)}`);
        await new Promise(done => setTimeout(done, 10));
      }
    };
    const click = label => [...(document.querySelector(':modal') ?? document).querySelectorAll('a, button')]
      .find(it => (it.ariaLabel ?? it.textContent.trim()) == label).click();
    const type = (label, text) => {
      const field = [...document.querySelectorAll('label')]
        .find(it => it.textContent.startsWith(label)).control;
      field.value = text;
      field.dispatchEvent(new Event('input', { bubbles: true }));
    };
"""


def month_name(index):
    return datetime.date(2090 + index // 12, index % 12 + 1, 1).strftime("%B %Y")


def expect(is_true, message):
    if not is_true:
        sys.exit(message)


def choose_backup(tab, text):
    tab.run(f"""
        const field = document.querySelector('input[type=file]'), chosen = new DataTransfer();
        chosen.items.add(new File([{json.dumps(text)}], 'backup.json'));
        field.files = chosen.files;
        field.dispatchEvent(new Event('change', {{ bubbles: true }}));
        await until(() => document.body.innerText.includes('Restore this backup?'))""")


def restore(tab, site, book):
    tab.open(f"{site}/logbook")
    choose_backup(tab, json.dumps({"book": book}))
    tab.seconds_to("Restore", "Restored.")


def turn_to(tab, label, month):
    seconds = tab.seconds_to(label, f"Statements for {month_name(month)}")
    expect(seconds < SECONDS_TO_OPEN, f"{month_name(month)} took {seconds:.1f} s to open.")
    return seconds


def check_two_years(tab, site):
    restore(tab, site, large_book())
    tab.open(f"{site}/statements?month=2090-01")
    times = []
    for month in range(MONTHS + 1):
        tab.seconds_to(f"Issue {month_name(month)}", "Cancel")
        tab.seconds_to("Issue", "These statements never change")
        if month == MONTHS - 1:
            # Every bread gets a price that reaches back to the start, to be corrected next month.
            tab.seconds_to("Breads", "To a tray")
            for bread in range(BREADS):
                tab.seconds_to(f"Price Country loaf {bread + 1}", "Price per piece")
                tab.run("type('Price per piece', '12.34'); type('From', '2090-01-01')")
                tab.seconds_to("Save", "Saved the price.")
                tab.run("await until(() => !document.querySelector('dialog.paper'))")
            tab.open(f"{site}/statements?month=2091-12")
        times.append(turn_to(tab, "A month later", month + 1))

    # Only what was really saved is there after loading the page again.
    tab.open(f"{site}/statements?month=2092-02")
    times.append(turn_to(tab, "A month earlier", MONTHS))
    tab.seconds_to("Corner Café 40", f"Statement no. {CAFES * (MONTHS + 1)}")
    tab.run("await until(() => document.querySelector('.corrected'))")
    tab.seconds_to("Our details", "Days to pay")
    tab.run("type('Address', '9 Weir Road'); type('Days to pay', '7')")
    saving = tab.seconds_to("Save", "Saved our details.")
    sheet = tab.run("return document.querySelector('.statement').innerText")
    for text in ["7 Weir Road", "Issued on Mar 1, 2092", "Due by May 30, 2092"]:
        expect(text in sheet, f"The last statement doesn't say {text}: {sheet[:600]}")
    size = tab.run("return Object.values(localStorage).join('').length")
    print(f"The browser holds {size / 1e6:.1f} MB, and the slowest month opened in {max(times):.2f} s.")
    print(f"Saving our details took {saving:.2f} s.")


def check_paper(tab, site):
    """Statements that would all fit on one sheet get one each, after the month's totals."""
    book = large_book()
    book["entries"] = book["entries"][:BREADS + 3]
    for entry in book["entries"][BREADS:]:
        entry["change"]["lines"] = [{**entry["change"]["lines"][0], "days": {"first": FIRST, "last": FIRST}}]
    restore(tab, site, book)
    tab.open(f"{site}/statements?month=2090-01")
    sheets = len(re.findall(rb"/Type /Page\b", base64.b64decode(tab.call("Page.printToPDF")["data"])))
    expect(sheets == 4, f"The totals and three statements took {sheets} sheets.")


NO_ROOM, DISCARD = "The unreadable book has to go", "Discard it"


def stored(tab):
    """The texts in the browser's storage that belong to the book, each under the end of its key."""
    texts = tab.run("return { ...localStorage }")
    return {key.split("order-book")[1]: text for key, text in texts.items() if "order-book" in key}


def store(tab, site, texts):
    tab.run(f"""
        const key = Object.keys(localStorage).find(it => it.endsWith('order-book'));
        for (const it of Object.keys(localStorage)) if (it.startsWith(key)) localStorage.removeItem(it);
        for (const [end, text] of Object.entries({json.dumps(texts)})) localStorage[key + end] = text""")
    tab.open(f"{site}/logbook")


def screen(tab):
    return tab.run("return document.body.innerText")


def check_damage(tab, site):
    """It goes on from the two years' book."""
    good = stored(tab)[""]
    torn = good[:-10]
    expect(len(good) > 3_000_000, f"The book has only {len(good)} characters.")
    store(tab, site, {"": torn})
    choose_backup(tab, good)
    tab.seconds_to("Restore", NO_ROOM)
    tab.seconds_to("Cancel", "couldn't be read, so this is the sample")
    expect(stored(tab) == {"": torn}, "A no didn't leave the unreadable text as it was.")
    expect("Restored." not in screen(tab), "A book that wasn't saved was called restored.")

    choose_backup(tab, good)
    tab.seconds_to("Restore", NO_ROOM)
    tab.seconds_to(DISCARD, "Restored.")
    tab.open(f"{site}/logbook")
    expect(json.loads(stored(tab)[""])["book"] == json.loads(good)["book"], "The book isn't back.")
    expect("couldn't" not in screen(tab), f"There's still a warning: {screen(tab)[:600]}")

    store(tab, site, {"": torn})
    tab.seconds_to("Start an empty book", "Erase and start")
    tab.seconds_to("Erase and start", NO_ROOM)
    tab.seconds_to(DISCARD, "A fresh book")
    tab.open(site)
    expect("A fresh book" in screen(tab), f"The empty book didn't last: {screen(tab)[:600]}")


def check_every_size(tab, site):
    """Whatever the sizes, a restore is saved just if it says so, and text is only lost to a yes."""
    def book(size):
        return json.dumps({"book": {"customers": [{"name": "Wren", "note": "x" * size}]}})

    small, large, too_large = 10, 3_000_000, 6_000_000
    for is_set_aside, unread, size in itertools.product([False, True], [small, 2_400_000], [small, large, too_large]):
        case = f"With {unread} unreadable and {size} to restore"
        torn = "t" * unread
        store(tab, site, {"": book(0), ".unread": torn} if is_set_aside else {"": torn})
        choose_backup(tab, book(size))
        tab.run(f"click('Restore'); await until(() => /Restored\\.|{NO_ROOM}/.test(document.body.innerText))")
        is_asked, fits = NO_ROOM in screen(tab), size < too_large
        expect(is_asked == (unread + size > 5_000_000), f"{case}, the page said: {screen(tab)[:600]}")
        expect(torn in stored(tab).values(), f"{case}, the text was lost without a yes.")
        if is_asked:
            tab.seconds_to(DISCARD, "Restored." if fits else "Nothing was changed")
        expect(("Restored." in screen(tab)) == fits, f"{case}, the page said: {screen(tab)[:600]}")
        tab.open(f"{site}/logbook")
        expect(("x" * size in stored(tab)[""]) == fits, f"{case}, the wrong book was kept.")
        expect((torn in stored(tab).values()) != (is_asked and fits), f"{case}, the text's fate was wrong.")


def run_checks(checks, mode="--headless"):
    program = os.environ.get("CHROME_PATH") or os.environ.get("CHROME") or shutil.which("chromium")
    server = http.server.ThreadingHTTPServer(("127.0.0.1", 0), functools.partial(Site, directory=os.environ["SITE"]))
    threading.Thread(target=server.serve_forever, daemon=True).start()
    with tempfile.TemporaryDirectory(ignore_cleanup_errors=True) as profile:
        tab = Chromium(program, profile, mode)
        try:
            for check in checks:
                check(tab, f"http://127.0.0.1:{server.server_port}")
        finally:
            tab.process.terminate()
            tab.process.wait()


if __name__ == "__main__":
    run_checks([check_paper, check_two_years, check_damage, check_every_size])
