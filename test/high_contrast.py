#!/usr/bin/env python3
"""In a light high-contrast theme and in a dark one, the page is plain to see. This goes by the
pixels on the screen."""
import base64

from support import chromium

PIXELS = """async (png, width) => {
  const image = await createImageBitmap(new Blob([Uint8Array.from(atob(png), it => it.charCodeAt(0))]))
  const pen = new OffscreenCanvas(image.width, image.height).getContext("2d")
  pen.drawImage(image, 0, 0)
  return new Uint8Array(pen.getImageData(0, 0, width ?? image.width, image.height).data).toBase64()
}"""

# The name and the box of each run of words and each icon that's on top where it lies.
WORDS_AND_ICONS = """() => {
  const found = [], nodes = document.createTreeWalker(document.body), range = new Range()
  while (nodes.nextNode()) {
    const node = nodes.currentNode, isIcon = node.matches?.("button svg, .stars svg")
    if (!isIcon && !node.data?.trim()) continue
    range.selectNode(node)
    for (const { x, y, width, height } of range.getClientRects()) {
      const top = document.elementFromPoint(x + width / 2, y + height / 2)
      if (width < 3 || y + height > innerHeight || !node.parentElement.contains(top)) continue
      found.push([node.data ?? node.closest("[aria-label], button").outerHTML.slice(0, 60),
        ...[x, y, x + width, y + height].map(Math.round)])
    }
  }
  return found
}"""

# Gives each match an attribute by which it can be found alone.
NUMBER_EACH = """selector => [...document.querySelectorAll(selector)].map(element =>
  `[data-part="${element.dataset.part ??= window.parts = (window.parts ?? 0) + 1}"]`)"""


def pixels(tab, selector, width=None):
    """They're row by row, and each has red in its lowest byte, and then green and blue."""
    return memoryview(base64.b64decode(tab.run(PIXELS, tab.picture(selector), width))).cast("I").tolist()


def rgb(code):
    return int.from_bytes(bytes.fromhex(code + "ff"), "little")


def contrast(*colors):
    """WCAG's ratio, between the lightest of them and the darkest."""
    def luminance(color):
        parts = [byte / 255 for byte in color.to_bytes(4, "little")]
        light = [it / 12.92 if it <= 0.04045 else ((it + 0.055) / 1.055) ** 2.4 for it in parts]
        return 0.2126 * light[0] + 0.7152 * light[1] + 0.0722 * light[2] + 0.05

    return max(map(luminance, colors)) / min(map(luminance, colors))


def commonest(colors):
    return max(set(colors), key=colors.count)


def paint_of(tab, selector, within):
    """The pixels that an element paints, each with the one that would be there without it."""
    show = "(selector, how) => document.querySelector(selector).style.visibility = how"
    shown = pixels(tab, within)
    tab.run(show, selector, "hidden")
    hidden = pixels(tab, within)
    tab.run(show, selector, "")
    return [pair for pair in zip(shown, hidden) if pair[0] != pair[1]]


def expect_plain(tab, selector, within):
    best = max((contrast(*pair) for pair in set(paint_of(tab, selector, within))), default=1)
    assert best >= 3, f"{selector} has a contrast of {best:.1f}"


def expect_chosen(tab, group):
    on, off = (pixels(tab, f"{group} [aria-pressed={state}]") for state in ["true", "false"])
    assert contrast(commonest(on), commonest(off)) >= 3, f"nothing looks chosen in {group}"


def expect_readable(tab, selector):
    assert contrast(*set(pixels(tab, selector))) >= 4.5, f"{selector} can't be read"


def check_the_dusk(tab):
    for part in [".nights [aria-pressed=true] div", ".modes [aria-pressed=true]", "[aria-label=Sound] svg"]:
        expect_readable(tab, part)
    expect_chosen(tab, ".nights")
    expect_chosen(tab, ".modes")
    expect_plain(tab, "#forecast polyline", "#forecast")


def check_the_night(tab):
    for gauge in [".blossoms", ".warmth", ".freezing"]:
        expect_plain(tab, f"{gauge} .bar span", gauge)
    for goal in range(1, 4):
        expect_plain(tab, f".goal:nth-of-type({goal})", ".gauges")
    for state, color in [("safe", "ff9cc2"), ("chilled", "cbaddb"), ("dying", "7cc6ff"), ("dead", "6b4a3a")]:
        assert pixels(tab, f".legend .{state}").count(rgb(color)) > 40, f"{state} has no color"


def check_the_report(tab):
    # Chromium smooths an edge or two differently when it draws the maps again.
    assert len(paint_of(tab, "#scene", ".report")) < 20, "the orchard shows through the report"
    strokes = set()
    for line in ["actual", "alone"]:
        expect_plain(tab, f"polyline.{line}", "#diary .plot")
        stroke = tab.run("it => getComputedStyle(document.querySelector(it)).stroke", f"polyline.{line}")
        strokes.add(stroke)
        color = rgb(bytes(map(int, stroke[4:-1].split(","))).hex())
        assert pixels(tab, f".key .{line}", width=14).count(color) > 10, f"the key lacks {stroke}"
    assert len(strokes) == 2


def in_both_themes(tab, check):
    for theme in ["light", "dark"]:
        features = {"forced-colors": "active", "prefers-color-scheme": theme}
        tab.send("Emulation.setEmulatedMedia",
                 features=[{"name": name, "value": value} for name, value in features.items()])
        check(tab)


def check_one_night(browser):
    with browser.first_visit(1280, 800) as tab:
        assert rgb("ffb066") in pixels(tab, ".nights") and commonest(pixels(tab, "h1")) == rgb("0b1024")
        in_both_themes(tab, check_the_dusk)
        tab.click("Start the night")
        tab.skip(25)
        in_both_themes(tab, check_the_night)
        tab.skip(53)
        in_both_themes(tab, check_the_report)


def check_everything(tab):
    """Whatever the screen is, its words, icons and marks stand out, and so does what's chosen."""
    screen, found = pixels(tab, "html"), tab.run(WORDS_AND_ICONS)
    assert found
    for name, left, top, right, bottom in found:
        patch = [color for y in range(top, bottom) for color in screen[1280 * y + left:1280 * y + right]]
        paper = commonest(patch)
        assert max(contrast(paper, ink) for ink in set(patch)) >= 4.5, f"{name} can't be read"

    if tab.text("dialog[open]"):
        return
    for mark in tab.run(NUMBER_EACH, "polyline, .plot .held, .dot, .bar, .goal"):
        expect_plain(tab, mark, f":is(figure, dl):has({mark})")
    for group in tab.run(NUMBER_EACH, "[role=group]:has([aria-pressed])"):
        expect_chosen(tab, group)


def check_every_screen_of_a_spring(browser):
    with browser.first_visit(1280, 800) as tab:
        def click_and_check(*buttons):
            for button in buttons:
                tab.click(button)
                in_both_themes(tab, check_everything)

        tab.click("Whole spring")
        for _ in range(2):
            tab.click("Start the night")
            tab.skip(78)
            tab.click("Next night")

        click_and_check("Start the spring over", "Keep this spring", "Start the night", "Pause")
        tab.click("Resume")
        tab.send("Input.dispatchKeyEvent", type="keyDown", key=" ")
        tab.wait(5)
        click_and_check("Sound")
        tab.skip(73)
        click_and_check("Petal Fall", "Every tree", "The orchard", "Another spring")


with chromium.start() as browser:
    check_one_night(browser)
    check_every_screen_of_a_spring(browser)
