#!/usr/bin/env python3
"""Presses the page's Print buttons, and reads what Chromium's own preview is given.

It's a script because the browser of a page test has no print preview.
"""
import sys
import time

sys.dont_write_bytecode = True
from support.checks import expect, run_checks

# Unlike --headless, this keeps the preview, and still needs no display.
WITH_PREVIEW = "--ozone-platform=headless --no-first-run"

# The page's clock is set from the tab's storage. `printed` is what was drawn as printing began.
ON_EVERY_PAGE = """{
    const RealDate = Date, shift = Date.parse(sessionStorage.now ?? '2027-03-01T09:00Z') - Date.now();
    window.Date = class extends RealDate {
      constructor(...given) { super(...(given.length ? given : [Date.now()])) }
      static now() { return RealDate.now() + shift }
    };
    window.drawn = () => ({
      totals: document.querySelectorAll('.totals tbody tr').length,
      statements: document.querySelectorAll('.statement').length,
      corrections: document.querySelectorAll('.corrections tbody tr').length,
      letters: document.querySelector('main').textContent.length,
    });
    window.watch = () => {
      window.printed = null;
      addEventListener('beforeprint', () => window.printed = drawn(), { once: true });
    };
}"""


def set_up(tab, _):
    tab.call("Page.enable")
    tab.call("Emulation.setTimezoneOverride", timezoneId="UTC")
    tab.call("Page.addScriptToEvaluateOnNewDocument", source=ON_EVERY_PAGE)


def wait_for_preview(tab, is_open):
    for _ in range(600):
        found = [it for it in tab.call("Target.getTargets")["targetInfos"] if it["url"] == "chrome://print/"]
        if bool(found) == is_open:
            return found
        time.sleep(0.05)
    sys.exit(f"The print preview didn't {'open' if is_open else 'close'}.")


def press_print(tab):
    """Gives what was printed, and on how many sheets. It cancels the preview."""
    tab.run("watch(); setTimeout(() => click('Print'), 20)")
    own, tab.session = tab.session, {}
    preview = wait_for_preview(tab, True)[0]
    tab.session = tab.call("Target.attachToTarget", flatten=True, targetId=preview["targetId"])
    tab.call("Runtime.enable")
    sheets = tab.run("""
        const inside = (outer, name) => outer?.shadowRoot?.querySelector(name);
        const sidebar = () => inside(document.querySelector('print-preview-app'), 'print-preview-sidebar');
        await until(() => sidebar()?.pageCount > 0);
        setTimeout(() => inside(inside(sidebar(), 'print-preview-button-strip'), '.cancel-button').click(), 20);
        return sidebar().pageCount""")
    tab.session = {}
    wait_for_preview(tab, False)
    tab.session = own
    return {**tab.run("return printed"), "sheets": sheets}


def issue(tab, month):
    tab.seconds_to(f"Issue {month} 2027", "Cancel")
    tab.seconds_to("Issue", "These statements never change")


def check_february(tab, site):
    tab.open(f"{site}/statements")
    for state in ["draft", "issued"]:
        if state == "issued":
            issue(tab, "February")
        for press in [1, 2, 3]:
            it = press_print(tab)
            expect(
                (it["totals"], it["statements"]) == (6, 6) and it["sheets"] > 6,
                f"Press {press} on the {state} February printed {it}.",
            )


def check_long_statement(tab, site):
    tab.run("sessionStorage.now = '2027-09-01T09:00Z'")
    for number, month in enumerate(["March", "April", "May", "June", "July", "August"], 3):
        tab.open(f"{site}/statements?month=2027-0{number}")
        issue(tab, month)
    for bread in ["Country sourdough", "Croissant", "Cinnamon bun"]:
        tab.open(f"{site}/breads")
        tab.seconds_to(f"Price {bread}", "Price per piece")
        tab.run("type('Price per piece', '2.00'); type('From', '2027-02-01')")
        tab.seconds_to("Save", "Saved the price.")
    tab.open(f"{site}/statements?month=2027-09&cafe=0")
    it = press_print(tab)
    expect(it["corrections"] == 1266, f"Café Alma's September was printed as {it}.")


def print_from_browser(tab):
    tab.run("watch()")
    tab.call("Page.printToPDF")
    return tab.run("return printed")


def check_every_order(tab, site):
    """However printing begins, and however it began before, it gives the same and leaves no trace."""
    ways = {"button": press_print, "browser": print_from_browser}

    # Each of the four ways to print twice in a row comes up once.
    order = ["button", "button", "browser", "browser", "button"]
    for address in ["/", "/statements?month=2027-02", "/statements?month=2027-09&cafe=0"]:
        tab.open(site + address)
        tab.run("await until(() => document.querySelector('.slip, .totals td, .statement td'))")
        on_screen = tab.run("return drawn()")
        whole = print_from_browser(tab)
        tab.open(site + address)
        for turn, way in enumerate(order):
            it = ways[way](tab)
            expect(whole.items() <= it.items(), f"{address} by {order[:turn + 1]} printed {it}, not {whole}.")
            tab.run(f"await until(() => drawn().letters == {on_screen['letters']})")


run_checks([set_up, check_february, check_long_statement, check_every_order], mode=WITH_PREVIEW)
