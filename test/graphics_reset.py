#!/usr/bin/env python3
"""After the browser's graphics are reset, the orchard and the report look just as they did."""
import random

from support import chromium

# These have a GPU draw the canvases, though it's one in software.
WITH_A_GPU = [
    "--enable-gpu", "--ignore-gpu-blocklist", "--enable-gpu-rasterization", "--use-gl=angle",
    "--use-angle=swiftshader", "--enable-unsafe-swiftshader", "--disable-gpu-process-crash-limit",
]

# Keeps the pen of every canvas that the page uses, on the screen or off it.
KEEP_PENS = """{
  window.pens = new Set()
  for (const { prototype } of [HTMLCanvasElement, OffscreenCanvas]) {
    const getContext = prototype.getContext
    prototype.getContext = function (...options) {
      const pen = getContext.apply(this, options)
      pens.add(pen)
      return pen
    }
  }
}"""

# Counts the paintings of kept pictures, each of which clears its canvas or puts pixels on it.
COUNT_PAINTINGS = """{
  window.paintings = 0
  for (const method of ["clearRect", "putImageData"]) {
    const paint = CanvasRenderingContext2D.prototype[method]
    CanvasRenderingContext2D.prototype[method] = function (...options) {
      paintings++
      paint.apply(this, options)
    }
  }
}"""


def restart_the_gpu(browser, tab):
    tab.run("""() => {
      window.isBack = false
      document.querySelector("#scene").oncontextrestored = () => isBack = true
    }""")
    browser.send("Browser.crashGpuProcess")
    chromium.wait_until(lambda: tab.run("() => isBack && [...pens].every(pen => !pen.isContextLost())"))


def lose_canvases(tab, generator):
    """A browser gives each canvas back in its own time, and may have taken only some. This takes
    them as the standard says: a lost one is blank and ignores its pen, which comes back as new."""
    lose = """(numbers, is_lost) => numbers.map(number => [...pens][number]).forEach(pen => {
      pen.reset()
      for (const method of ["fill", "fillRect", "fillText", "stroke", "drawImage", "putImageData"]) {
        if (is_lost) pen[method] = () => {}; else delete pen[method]
      }
      pen.canvas.dispatchEvent(new Event(is_lost ? "contextlost" : "contextrestored"))
    })"""
    numbers = range(tab.run("() => pens.size"))
    some = [number for number in numbers if generator.random() < 0.7]
    generator.shuffle(some)
    tab.run(lose, some, True)
    for turn in range(3):
        tab.wait(0)
        tab.run(lose, some[turn::3], False)


def expect_nothing_repainted(tab, when):
    """A kept picture that was mistaken for wiped would look the same, but cost time in every frame."""
    tab.wait(0)
    before = tab.run("() => paintings")
    tab.wait(0)
    assert tab.run("() => paintings") == before > 0, f"a kept picture is painted in every frame {when}"


def expect_no_trace(tab, when, mishap, times):
    """The game's clock is stopped, so not one pixel should differ."""
    before = tab.picture(".stage")
    for _ in range(times):
        mishap(tab)
        assert tab.picture(".stage") == before, f"the picture has changed {when}"
    expect_nothing_repainted(tab, when)


def check_a_night(browser, mishap, times):
    with browser.first_visit(1000, 600, script=KEEP_PENS + COUNT_PAINTINGS) as tab:
        tab.wait(1)
        expect_no_trace(tab, "at dusk", mishap, times)
        tab.click("Start the night")
        tab.skip(40)
        tab.click("Pause")
        assert tab.text("#clock") == "2:26 am"
        expect_no_trace(tab, "in a pause", mishap, times)
        tab.click("Resume")
        tab.skip(38)
        assert tab.text("#peaches") == "1,614 peaches" and tab.text("#cold-map")
        expect_no_trace(tab, "in the report", mishap, times)


with chromium.start() as browser:
    generator = random.Random(1)
    check_a_night(browser, lambda tab: lose_canvases(tab, generator), times=8)

with chromium.start(*WITH_A_GPU) as browser:
    check_a_night(browser, lambda tab: restart_the_gpu(browser, tab), times=1)
