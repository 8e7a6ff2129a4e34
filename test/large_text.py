#!/usr/bin/env python3
"""With the browser's font size at up to 24 px, a night shows all that's needed to play it."""
from support import chromium

ESSENTIALS = ["#advice", "#hold", "[aria-label=Pause]", "[aria-label=Sound]"]
READINGS = ["#clock", "#blossoms", "#warm-layer", "#freezing"]
FROST = "Frost in the southeast! Hold as the fan comes round to it."

# Each is a width, a height and whether there's a touch screen.
SCREENS = [(1280, 720, False), (1366, 650, False), (360, 740, True), (844, 390, True)]


def text_sizes(tab):
    return tab.run("""parts => parts.map(part =>
      parseFloat(getComputedStyle(document.querySelector(part)).fontSize))""", ESSENTIALS + READINGS)


def check_the_frost_warning(browser):
    with browser.first_visit(360, 740) as tab:
        tab.click("Start the night")
        tab.wait(25)
        assert tab.text("#advice") == FROST
        for screen in SCREENS:
            tab.set_device(*screen)
            usual = text_sizes(tab)
            for font_size in [16, 20, 24]:
                tab.set_device(*screen, font_size)
                tab.expect_in_view(ESSENTIALS + READINGS)
                for size, usual_size in zip(text_sizes(tab), usual):
                    assert abs(size - usual_size * font_size / 16) < 0.01, (screen, font_size)

        tab.set_device(320, 256)
        tab.expect_in_view(ESSENTIALS)


with chromium.start() as browser:
    check_the_frost_warning(browser)
