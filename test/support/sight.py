"""Judges what can be seen by the pixels on the screen."""
import base64

PIXELS = """async (png, width) => {
  const image = await createImageBitmap(new Blob([Uint8Array.from(atob(png), it => it.charCodeAt(0))]))
  const pen = new OffscreenCanvas(image.width, image.height).getContext("2d")
  pen.drawImage(image, 0, 0)
  return new Uint8Array(pen.getImageData(0, 0, width ?? image.width, image.height).data).toBase64()
}"""


def pixels(tab, selector, width=None):
    """They're row by row, and each has red in its lowest byte, and then green and blue."""
    return memoryview(base64.b64decode(tab.run(PIXELS, tab.picture(selector), width))).cast("I").tolist()


def rgb(code):
    return int.from_bytes(bytes.fromhex(code + "ff"), "little")


def contrast(*colors):
    """WCAG's ratio, between the lightest of them and the darkest."""
    def luminance(color):
        parts = [byte / 255 for byte in color.to_bytes(4, "little")]
        light = [it / 12.92 if it <= 0.04045 else ((it + 0.055) / 1.055) ** 2.4 for it in parts]
        return 0.2126 * light[0] + 0.7152 * light[1] + 0.0722 * light[2] + 0.05

    return max(map(luminance, colors)) / min(map(luminance, colors))


def commonest(colors):
    return max(set(colors), key=colors.count)


def paint_of(tab, selector, within):
    """The pixels that an element paints, each with the one that would be there without it."""
    show = "(selector, how) => document.querySelector(selector).style.visibility = how"
    shown = pixels(tab, within)
    tab.run(show, selector, "hidden")
    hidden = pixels(tab, within)
    tab.run(show, selector, "")
    return [pair for pair in zip(shown, hidden) if pair[0] != pair[1]]


def expect_plain(tab, selector, within):
    best = max((contrast(*pair) for pair in set(paint_of(tab, selector, within))), default=1)
    assert best >= 3, f"{selector} has a contrast of {best:.1f}"


def expect_chosen(tab, group):
    on, off = (pixels(tab, f"{group} [aria-pressed={state}]") for state in ["true", "false"])
    assert contrast(commonest(on), commonest(off)) >= 3, f"nothing looks chosen in {group}"


def in_both_themes(tab, check):
    for theme in ["light", "dark"]:
        features = {"forced-colors": "active", "prefers-color-scheme": theme}
        tab.send("Emulation.setEmulatedMedia",
                 features=[{"name": name, "value": value} for name, value in features.items()])
        check(tab)
