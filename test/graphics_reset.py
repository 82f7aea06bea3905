#!/usr/bin/env python3
"""The page's pictures come back as they were, after the browser has reset its graphics."""

import sys

sys.dont_write_bytecode = True
from chromium import expect, new_browser
from saved import copy_first_flight, expect_saved_numbers

# Canvases are drawn on a GPU, as they are for most visitors, though this one is made of software.
ON_A_GPU = [
    "--use-angle=swiftshader",
    "--ignore-gpu-blocklist",
    "--enable-gpu-rasterization",
    "--disable-gpu-process-crash-limit",
]


def pictures(tab):
    """Gives a digest of the pixels of each canvas on the page, once it has had time to be drawn."""
    return tab.run("""(async () => {
        for (let frame = 0; frame < 3; frame++) await new Promise(requestAnimationFrame)
        return Promise.all([...document.querySelectorAll("canvas")].map(async canvas => {
            const digest = await crypto.subtle.digest("SHA-1", new TextEncoder().encode(canvas.toDataURL()))
            return `${canvas.id || "enlarged"} ${new Uint32Array(digest)[0]}`
        }))
    })()""")


def expect_a_reset_to_change_nothing(tab):
    before, words = pictures(tab), tab.texts("main")
    tab.run("""{
        const waiting = window.unrestored = new Set(document.querySelectorAll("canvas"))
        for (const canvas of waiting) canvas.oncontextrestored = () => waiting.delete(canvas)
    }""")
    tab.browser.call("Browser.crashGpuProcess")
    expect(lambda: tab.run("unrestored.size"), 0)
    expect(lambda: pictures(tab), before)
    assert tab.texts("main") == words


def visit_every_screen(tab):
    """Stops at each, with the match paused."""
    yield
    tab.fly_until("Near enough")
    tab.set_field("Player", 10)
    yield
    tab.click("Enlarge the print")
    yield
    tab.play_until("The match is on")
    tab.click("Flight 1")
    tab.set_field("Player in this flight", 10)
    tab.expect_texts("#testimony .chain > li:first-child button", "Malia")
    assert len(pictures(tab)) == 5
    yield

    # This print takes more than one frame to fill in.
    expect_saved_numbers(tab, 1)
    copy_first_flight(tab, 60)
    tab.visit("/?match=11")
    tab.click("Enlarge the print")
    tab.expect_texts(".flights", "60 flights")
    pictures(tab)
    tab.click("Flight 1")
    tab.set_field("Players back", 9)
    yield


with new_browser(*ON_A_GPU) as browser:
    tab = browser.open("/?match=11")
    for _ in visit_every_screen(tab):
        expect_a_reset_to_change_nothing(tab)
