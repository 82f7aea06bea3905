#!/usr/bin/env python3
"""A flight goes on top of the print, however slowly the browser gives up the saved ones."""

import sys
import time
from concurrent.futures import ThreadPoolExecutor

sys.dont_write_bytecode = True
from chromium import expect, new_browser
from saved import copy_first_flight, expect_saved_numbers, saved_flights, storage_kept_busy


def play_on_from_the_verdict(tab):
    tab.play_until("The match is on")
    time.sleep(2)  # At 10×, a verdict lasts half a second.


def click_ink(tab, spot):
    """Clicks a spot on the enlarged print, and gives its colour. See camera_for_width in ink.stet."""
    x, y = 0.5 + spot["x"] / 8400, 0.5 + (spot["y"] - 150) / 4600
    colour, left, top = tab.run(f"""{{
        const canvas = document.querySelector(".gallery canvas"), box = canvas.getBoundingClientRect()
        const {{ data }} = canvas.getContext("2d").getImageData({x} * 2520, {y} * 1380, 1, 1)
        ;[[...data], box.x + {x} * box.width, box.y + {y} * box.height]
    }}""")
    for step in ["mousePressed", "mouseReleased"]:
        tab.call("Input.dispatchMouseEvent", type=step, x=left, y=top, button="left", clickCount=1)
    return bytes(colour[:3]).hex()


def a_flight_that_ends_before_the_print_has_loaded(browser):
    tab = browser.open("/?match=11")
    tab.fly_until("The match is on")
    expect_saved_numbers(tab, 1)
    [gap] = saved_flights(tab, "it => it.gaps.at(-1)")
    copy_first_flight(tab, 1000)
    expect_saved_numbers(tab, 1000)

    # It's the same flight again, so all of them have ink in the same places.
    with storage_kept_busy(browser):
        tab.visit("/?match=11")
        tab.fly_until("Near enough")
        play_on_from_the_verdict(tab)

    tab.expect_texts(".headline", "The match is on")
    expect_saved_numbers(tab, 1001)
    for _ in range(2):
        tab.expect_texts(".flights", "1,001 flights")
        tab.click("Enlarge the print")

        # The print fills in at fifty flights a frame.
        for _ in range(25):
            tab.run("new Promise(requestAnimationFrame)")
        assert click_ink(tab, gap["player"]["to"]) == "ffe45c"
        tab.expect_texts(".open-flight h2", "Flight 1001")
        tab.expect_texts(".open-flight header button:disabled", "Later")
        tab.visit("/?match=11")


def a_flight_that_ends_before_its_tab_has_caught_up(browser):
    tab, other = browser.open("/?match=11"), browser.open("/?match=15")
    tab.fly_until("Near enough")
    tab.visit("/licenses.txt")
    other.fly_until("The match is on")
    expect_saved_numbers(other, 1)
    with storage_kept_busy(browser):
        tab.run("history.back()")
        tab.expect_texts(".headline", "Near enough")
        play_on_from_the_verdict(tab)

    expect_saved_numbers(other, 2)


def flights_that_end_before_their_tabs_can_hear_of_each_other(browser):
    tabs = [browser.open(f"/?match={match}") for match in range(4)]
    for tab in tabs:
        tab.set_field("Crowd", 6)
        tab.click("10×")
        tab.play_until("Where were we?")
    for tab in tabs:
        tab.expect_texts(".headline", "Where were we?")

    rows, row = [], ".log tbody tr:has(.row-link)"
    with storage_kept_busy(browser):
        for tab in tabs:
            # At the very same moment, it wouldn't even find the latest flight's id.
            tab.run("localStorage.clear()")
            tab.play_until("The match is on")
            tab.click("Enlarge the print")
            expect(lambda: len(tab.texts(row)), 1)
            rows += tab.texts(row)

    assert len(set(rows)) == len(tabs)
    for tab in tabs:
        tab.expect_texts(row, *rows)


def a_flight_that_ends_after_the_print_failed_to_load(browser):
    tab = browser.open("/?match=11")
    tab.fly_until("The match is on")
    expect_saved_numbers(tab, 1)
    tab.call("Page.enable")
    tab.call("Page.addScriptToEvaluateOnNewDocument", source="""{
        const files = IDBObjectStore.prototype, { getAll } = files
        files.getAll = function (...range) {
            files.getAll = getAll
            queueMicrotask(() => this.transaction.abort())
            return this.getAll(...range)
        }
    }""")
    tab.visit("/?match=11")
    tab.fly_until("The match is on")
    expect_saved_numbers(tab, 2)


def run(case):
    with new_browser() as browser:
        case(browser)


cases = [
    a_flight_that_ends_before_the_print_has_loaded,
    a_flight_that_ends_before_its_tab_has_caught_up,
    flights_that_end_before_their_tabs_can_hear_of_each_other,
    a_flight_that_ends_after_the_print_failed_to_load,
]
with ThreadPoolExecutor(2) as pool:
    list(pool.map(run, cases))
