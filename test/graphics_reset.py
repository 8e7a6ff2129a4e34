#!/usr/bin/env python3
"""After the browser's graphics are reset, the page looks just as it did before."""
from support import chromium

# These have a GPU draw the canvases, though it's one in software.
WITH_A_GPU = [
    "--enable-gpu", "--ignore-gpu-blocklist", "--enable-gpu-rasterization", "--use-gl=angle",
    "--use-angle=swiftshader", "--enable-unsafe-swiftshader", "--disable-gpu-process-crash-limit",
]

# Keeps the pen of every canvas that the page uses, on the screen or off it.
KEEP_PENS = """{
  window.pens = new Set()
  for (const { prototype } of [HTMLCanvasElement, OffscreenCanvas]) {
    const getContext = prototype.getContext
    prototype.getContext = function (...options) {
      const pen = getContext.apply(this, options)
      pens.add(pen)
      return pen
    }
  }
}"""


def restart_the_gpu(browser, tab):
    tab.run("""() => {
      window.isBack = false
      document.querySelector("#scene").oncontextrestored = () => isBack = true
    }""")
    browser.send("Browser.crashGpuProcess")
    chromium.wait_until(lambda: tab.run("() => isBack && [...pens].every(pen => !pen.isContextLost())"))


def expect_no_trace(tab, when, mishap):
    """The game's clock is stopped, so not one pixel should differ."""
    before = tab.picture()
    mishap()
    assert tab.picture() == before, f"the picture has changed {when}"


def pass_time(tab, seconds):
    """The GPU is slow, so only the last second is drawn."""
    show = 'display => document.querySelector("#scene").style.display = display'
    tab.run(show, "none")
    tab.wait(seconds - 1)
    tab.run(show, "")
    tab.wait(1)


def check_a_night(browser, mishap):
    with browser.first_visit(1000, 600, script=KEEP_PENS) as tab:
        tab.wait(1)
        expect_no_trace(tab, "at dusk", lambda: mishap(tab))
        tab.click("Start the night")
        pass_time(tab, 40)
        tab.click("Pause")
        assert tab.text("#clock") == "2:26 am"
        expect_no_trace(tab, "in a pause", lambda: mishap(tab))
        tab.click("Resume")
        pass_time(tab, 38)
        assert tab.text("#peaches") == "1,614 peaches" and tab.text("#cold-map")
        expect_no_trace(tab, "in the report", lambda: mishap(tab))


with chromium.start(*WITH_A_GPU) as browser:
    check_a_night(browser, lambda tab: restart_the_gpu(browser, tab))
