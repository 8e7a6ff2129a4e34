#!/usr/bin/env python3
"""In either high-contrast theme, every word, icon and mark on each screen of a spring stands out."""
from support import chromium
from support.sight import commonest, contrast, expect_chosen, expect_plain, in_both_themes, pixels

# The name and the box of each run of words and each icon that's on top where it lies.
WORDS_AND_ICONS = """() => {
  const found = [], nodes = document.createTreeWalker(document.body), range = new Range()
  while (nodes.nextNode()) {
    const node = nodes.currentNode, isIcon = node.matches?.("button svg, .stars svg")
    if (!isIcon && !node.data?.trim()) continue
    range.selectNode(node)
    for (const { x, y, width, height } of range.getClientRects()) {
      const top = document.elementFromPoint(x + width / 2, y + height / 2)
      if (width < 3 || y + height > innerHeight || !node.parentElement.contains(top)) continue
      found.push([node.data ?? node.closest("[aria-label], button").outerHTML.slice(0, 60),
        ...[x, y, x + width, y + height].map(Math.round)])
    }
  }
  return found
}"""

# Gives each match an attribute by which it can be found alone.
NUMBER_EACH = """selector => [...document.querySelectorAll(selector)].map(element =>
  `[data-part="${element.dataset.part ??= window.parts = (window.parts ?? 0) + 1}"]`)"""


def check_everything(tab):
    """Whatever the screen is, its words, icons and marks stand out, and so does what's chosen."""
    screen, found = pixels(tab, "html"), tab.run(WORDS_AND_ICONS)
    assert found
    for name, left, top, right, bottom in found:
        patch = [color for y in range(top, bottom) for color in screen[1280 * y + left:1280 * y + right]]
        paper = commonest(patch)
        assert max(contrast(paper, ink) for ink in set(patch)) >= 4.5, f"{name} can't be read"

    if tab.text("dialog[open]"):
        return
    for mark in tab.run(NUMBER_EACH, "polyline, .plot .held, .dot, .bar, .goal"):
        expect_plain(tab, mark, f":is(figure, dl):has({mark})")
    for group in tab.run(NUMBER_EACH, "[role=group]:has([aria-pressed])"):
        expect_chosen(tab, group)


def check_every_screen_of_a_spring(browser):
    with browser.first_visit(1280, 800) as tab:
        def click_and_check(*buttons):
            for button in buttons:
                tab.click(button)
                in_both_themes(tab, check_everything)

        tab.click("Whole spring")
        for _ in range(2):
            tab.click("Start the night")
            tab.skip(78)
            tab.click("Next night")

        click_and_check("Start the spring over", "Keep this spring", "Start the night", "Pause")
        tab.click("Resume")
        tab.send("Input.dispatchKeyEvent", type="keyDown", key=" ")
        tab.wait(5)
        click_and_check("Sound")
        tab.skip(73)
        click_and_check("Petal Fall", "Every tree", "The orchard", "Another spring")


with chromium.start() as browser:
    check_every_screen_of_a_spring(browser)
