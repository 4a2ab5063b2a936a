"""The largest book that the page is meant for, and how to get a book into the page."""
import datetime
import json
import random

CAFES, BREADS, ENTRIES, MONTHS = 40, 15, 5000, 24


def day_of(year, month):
    return (datetime.date(year, month, 1) - datetime.date(1970, 1, 1)).days


# The page never goes by an earlier time than its book's, so this is today whatever the clock says.
FIRST, TODAY, FOREVER = day_of(2090, 1), day_of(2092, 3), 2_932_896


def large_book():
    """Every café takes every bread on every day, and each kind of entry is spread over the years."""
    rng = random.Random(1)

    def entry(change, day, overrules=False):
        return {
            "change": change, "note": "Burnt" if change["kind"] == "credit" else "",
            "written": {"day": day, "minute": 600}, "first_open": [day + 2] * BREADS,
            "overrules": overrules,
        }

    def weekly(cafe, breads, first):
        days = {"first": first, "last": FOREVER}
        lines = [
            {"product": bread, "week": [rng.randint(10, 150) for _ in range(7)], "days": days, "starts": first}
            for bread in breads
        ]
        return {"kind": "weekly", "customer": cafe, "lines": lines}

    def price(cafe, bread, first):
        cents = rng.randint(50, 1200)
        whose = {} if cafe is None else {"customer": cafe}
        return {"kind": "price", **whose, "product": bread, "from": first, "price": cents / 100}

    entries = [entry(price(None, bread, FIRST), FIRST - 5) for bread in range(BREADS)]
    entries += [entry(weekly(cafe, range(BREADS), FIRST), FIRST - 5) for cafe in range(CAFES)]
    for day in sorted(rng.randrange(FIRST + 1, TODAY) for _ in range(ENTRIES - len(entries))):
        cafe, bread, soon = rng.randrange(CAFES), rng.randrange(BREADS), day + rng.randint(0, 9)
        line = {"product": bread, "quantity": rng.randint(1, 200)}
        weights, changes = zip(
            (60, {"kind": "once", "customer": cafe, "day": soon, "lines": [line]}),
            (25, weekly(cafe, rng.sample(range(BREADS), 2), soon)),
            (3, {"kind": "pause", "customer": cafe, "days": {"first": soon, "last": soon + 4}, "is_away": True}),
            (0.5, {"kind": "holiday", "days": {"first": soon, "last": soon}, "opening": "closed"}),
            (3.5, price(None, bread, soon)),
            (3, price(cafe, bread, soon)),
            (5, {"kind": "credit", "customer": cafe, "product": bread, "day": day - 1, "pieces": 1}),
        )
        change = rng.choices(changes, weights)[0]
        entries.append(entry(change, day, overrules=change["kind"] == "once" and soon < day + 2))

    recipe = {"shape": "boule", "tray": 12, "cutoff": {"days_before": 2, "minute": 720}}
    return {
        "customers": [{"name": f"Corner Café {n + 1}", "address": f"{n + 1} Canal Street"} for n in range(CAFES)],
        "products": [{"recipe": {"name": f"Country loaf {n + 1}", **recipe}} for n in range(BREADS)],
        "entries": entries,
        "details": {
            "name": "Riverside Bakery", "address": "7 Weir Road", "how_to_pay": "Pay the driver by check.",
            "days_to_pay": 90,
        },
        "amended_at": {"day": TODAY, "minute": 540},
    }


def month_name(index):
    return datetime.date(2090 + index // 12, index % 12 + 1, 1).strftime("%B %Y")


def choose_backup(tab, text):
    tab.run(f"""
        const field = document.querySelector('input[type=file]'), chosen = new DataTransfer();
        chosen.items.add(new File([{json.dumps(text)}], 'backup.json'));
        field.files = chosen.files;
        field.dispatchEvent(new Event('change', {{ bubbles: true }}));
        await until(() => document.body.innerText.includes('Restore this backup?'))""")


def restore(tab, site, book):
    tab.open(f"{site}/logbook")
    choose_backup(tab, json.dumps({"book": book}))
    tab.seconds_to("Restore", "Restored.")


def issue_two_years(tab, site):
    """Restores the large book, and issues its two years and a month that corrects them all.

    It gives the seconds that each month took to open.
    """
    restore(tab, site, large_book())
    tab.open(f"{site}/statements?month=2090-01")
    times = {}
    for month in range(MONTHS + 1):
        tab.seconds_to(f"Issue {month_name(month)}", "Cancel")
        tab.seconds_to("Issue", "These statements never change")
        if month == MONTHS - 1:
            # Every bread gets a price that reaches back to the start, to be corrected next month.
            tab.seconds_to("Breads", "To a tray")
            for bread in range(BREADS):
                tab.seconds_to(f"Price Country loaf {bread + 1}", "Price per piece")
                tab.run("type('Price per piece', '12.34'); type('From', '2090-01-01')")
                tab.seconds_to("Save", "Saved the price.")
                tab.run("await until(() => !document.querySelector('dialog.paper'))")
            tab.open(f"{site}/statements?month=2091-12")
        name = month_name(month + 1)
        times[name] = tab.seconds_to("A month later", f"Statements for {name}")
    return times
