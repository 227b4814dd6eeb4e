#!/usr/bin/env python3
"""Acts in one window while water climbs in another. A number says how often to try each case."""
import sys
import time

sys.dont_write_bytecode = True
from chromium import Browser, Window

WHOLE_POT = {"seed": 1, "seated": list(range(1, 11))}
FULL, DRY = "13.4 of 13.4 liters", "0.0 of 13.4 liters"


def open_both(browser, jar):
    """The first window has a whole, dry Water pot, and the second has this jar."""
    shelf = {"chosen": "wine", "repairs": {"water": WHOLE_POT, "wine": jar}}
    a = Window(browser, shelf=shelf)
    b = Window(browser)
    a.click("Water pot")
    return a, b


def pour(window):
    window.click("Pour water")
    time.sleep(1)


def wait_for_end_of_pour(window):
    window.wait_for("!document.querySelector('.advice').textContent.includes('water climbs')")
    time.sleep(1)


def expect(seen, right):
    assert right in seen, f"expected {right!r}, but saw {seen!r}"


def seat_a_shard(browser):
    a, b = open_both(browser, {"seed": 1})
    b.click("Ask Anansi")
    b.make_shard_lie_still()
    pour(a)
    b.click("Press in")
    wait_for_end_of_pour(a)
    a.reload()
    b.reload()
    expect(b.text(".advice"), " 15 shards to go.")
    expect(a.text(".liters"), FULL)


def start_over(browser):
    a, b = open_both(browser, {"seed": 1})
    b.click("Water pot")
    pour(a)
    b.click("Start over")
    b.click("Take it apart")
    wait_for_end_of_pour(a)
    for reloads in [False, True]:
        for window in [a, b]:
            if reloads:
                window.reload()
            expect(window.text(".advice"), "has fallen from the tree")
            expect(window.text(".liters"), DRY)


def take_the_wager(browser):
    a, b = open_both(browser, {"seed": 1, "seated": list(range(1, 17))})
    pour(a)
    b.click("Take the wager")
    b.click("Drop it")
    wait_for_end_of_pour(a)
    for reloads in [False, True]:
        if reloads:
            b.reload()
        expect(b.text(".advice"), "The wager is on.")
        expect(b.text(".threads"), "4 threads")


def spend_and_reload(browser):
    a, b = open_both(browser, {"seed": 1, "wager": {"entries": []}})
    pour(a)
    b.click("Ask Anansi")
    time.sleep(1)
    b.reload()
    wait_for_end_of_pour(a)
    b.reload()
    expect(b.text(".threads"), "2 threads")


tries, failures = int(sys.argv[1]) if sys.argv[1:] else 1, 0
for case in [seat_a_shard, start_over, take_the_wager, spend_and_reload] * tries:
    with Browser() as browser:
        try:
            case(browser)
        except AssertionError as fault:
            failures += 1
            print(f"{case.__name__}: {fault}")

print(f"{failures} of {4 * tries} failed")
sys.exit(1 if failures else 0)
