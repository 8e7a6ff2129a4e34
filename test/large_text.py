#!/usr/bin/env python3
"""With the browser's font size at up to 24 px, a night shows all that's needed to play it."""
from support import chromium

ESSENTIALS = ["#advice", "#hold", "[aria-label=Pause]", "[aria-label=Sound]"]
READINGS = ["#clock", "#blossoms", "#warm-layer", "#freezing"]
FROST = "Frost in the southeast! Hold as the fan comes round to it."

# Each is a width, a height and whether there's a touch screen.
SCREENS = [(1280, 720, False), (1366, 650, False), (360, 740, True), (844, 390, True)]
MORE_SCREENS = [(320, 500, True), (568, 320, True), (360, 640, True), (375, 553, True),
                (768, 1024, True), (1024, 600, False), (1280, 800, False), (1920, 1080, False)]
TINY_SCREENS = [(320, 256, False), (320, 454, True), (640, 256, False)]


def text_sizes(tab):
    return tab.run("""parts => parts.map(part =>
      parseFloat(getComputedStyle(document.querySelector(part)).fontSize))""", ESSENTIALS + READINGS)


def check_the_frost_warning(browser):
    with browser.first_visit(360, 740) as tab:
        tab.click("Start the night")
        tab.wait(25)
        assert tab.text("#advice") == FROST
        for screen in SCREENS:
            tab.set_device(*screen)
            usual = text_sizes(tab)
            for font_size in [16, 20, 24]:
                tab.set_device(*screen, font_size)
                tab.expect_in_view(ESSENTIALS + READINGS)
                for size, usual_size in zip(text_sizes(tab), usual):
                    assert abs(size - usual_size * font_size / 16) < 0.01, (screen, font_size)

        tab.set_device(320, 256)
        tab.expect_in_view(ESSENTIALS)


def check_every_screen(tab):
    for font_size in [16, 20, 24]:
        for screen in SCREENS + MORE_SCREENS:
            tab.set_device(*screen, font_size)
            tab.expect_in_view(ESSENTIALS + READINGS)

        # Here the readings may need a scroll, which mustn't move the advice or the buttons.
        for screen in TINY_SCREENS:
            tab.set_device(*screen, font_size)
            for part in READINGS:
                tab.expect_in_view(ESSENTIALS)
                if font_size == 16:
                    tab.run("part => document.querySelector(part).scrollIntoView()", part)
                    tab.expect_in_view([part])

    tab.set_device(360, 740)


def check_long_and_short_messages(browser):
    """A spring has a longer heading than a single night. The frost warning is the longest advice."""
    with browser.first_visit(360, 740) as tab:
        tab.click("Whole spring")
        tab.click("Start the night")
        for key_event, seconds, advice in [
            ("keyUp", 0, "No frost near."),
            ("keyUp", 9, "Frost is close"),
            ("keyUp", 11, FROST),
            ("keyDown", 0.25, "Warm air"),
            ("keyDown", 1, "Nothing needs warming"),
        ]:
            tab.send("Input.dispatchKeyEvent", type=key_event, key=" ")
            tab.wait(seconds)
            assert tab.text("#advice").startswith(advice), tab.text("#advice")
            check_every_screen(tab)


def check_the_dusk(browser):
    """Whatever has to scroll has a bar that says so, and the night can always be started."""
    scroll_bars = """() => [...document.querySelectorAll(".panel, .panel div")]
      .filter(box => getComputedStyle(box).overflowY == "auto" && box.scrollHeight > box.clientHeight)
      .map(box => box.offsetWidth - box.clientWidth)"""
    with browser.first_visit(844, 390, touch=True) as tab:
        assert tab.run(scroll_bars) == [6]
        for font_size in [16, 20, 24]:
            for screen in SCREENS + MORE_SCREENS + TINY_SCREENS:
                tab.set_device(*screen, font_size)
                tab.expect_in_view([".goals", "#start", "[aria-label=Sound]"])
                assert set(tab.run(scroll_bars)) <= {6}, tab.device


with chromium.start() as browser:
    check_the_dusk(browser)
    check_the_frost_warning(browser)
    check_long_and_short_messages(browser)
