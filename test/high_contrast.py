#!/usr/bin/env python3
"""In a light high-contrast theme and in a dark one, a night's choices, gauges and report are plain
to see."""
from support import chromium
from support.sight import (
    commonest, contrast, expect_chosen, expect_plain, in_both_themes, paint_of, pixels, rgb,
)


def expect_readable(tab, selector):
    assert contrast(*set(pixels(tab, selector))) >= 4.5, f"{selector} can't be read"


def check_the_dusk(tab):
    for part in [".orchards [aria-pressed=true] div", ".modes [aria-pressed=true]", "[aria-label=Sound] svg"]:
        expect_readable(tab, part)
    expect_chosen(tab, ".orchards")
    expect_chosen(tab, ".modes")
    expect_plain(tab, "#forecast polyline", "#forecast")


def check_the_night(tab):
    for gauge in [".blossoms", ".warmth", ".freezing"]:
        expect_plain(tab, f"{gauge} .bar span", gauge)
    for goal in range(1, 4):
        expect_plain(tab, f".goal:nth-of-type({goal})", ".gauges")
    for state, color in [("safe", "ff9cc2"), ("chilled", "cbaddb"), ("dying", "7cc6ff"), ("dead", "6b4a3a")]:
        assert pixels(tab, f".legend .{state}").count(rgb(color)) > 40, f"{state} has no color"


def check_the_report(tab):
    # Chromium smooths an edge or two differently when it draws the maps again.
    assert len(paint_of(tab, "#scene", ".report")) < 20, "the orchard shows through the report"
    strokes = set()
    for line in ["actual", "alone"]:
        expect_plain(tab, f"polyline.{line}", "#diary .plot")
        stroke = tab.run("it => getComputedStyle(document.querySelector(it)).stroke", f"polyline.{line}")
        strokes.add(stroke)
        color = rgb(bytes(map(int, stroke[4:-1].split(","))).hex())
        assert pixels(tab, f".key .{line}", width=14).count(color) > 10, f"the key lacks {stroke}"
    assert len(strokes) == 2


def check_one_night(browser):
    with browser.first_visit(1280, 800) as tab:
        assert rgb("ffb066") in pixels(tab, ".orchards") and commonest(pixels(tab, "h1")) == rgb("0b1024")
        in_both_themes(tab, check_the_dusk)
        tab.click("Start the night")
        tab.skip(25)
        in_both_themes(tab, check_the_night)
        tab.skip(53)
        in_both_themes(tab, check_the_report)


with chromium.start() as browser:
    check_one_night(browser)
