#!/usr/bin/env -S python3 -B
"""Measures how well each mark stands out on the screen when the browser forces its own colors."""
import pathlib
import sys

from support.chromium import open_tab

# The sample match, at the first play of its third deal.
SAVED = pathlib.Path("test/support/third_deal.json").read_text()
STILL = {"prefers-reduced-motion": "reduce"}

SET_VISIBILITY = """(selector, visibility) => {
  for (const mark of document.querySelectorAll(selector)) mark.style.visibility = visibility
}"""

# For each mark, the greatest contrast between a pixel with it and the same pixel without it.
COMPARE = """async (selector, ...pictures) => {
  const [shown, hidden] = await Promise.all(pictures.map(async picture => {
    const image = await createImageBitmap(new Blob([Uint8Array.from(atob(picture), c => c.charCodeAt(0))]))
    const pen = new OffscreenCanvas(image.width, image.height).getContext("2d")
    pen.drawImage(image, 0, 0)
    return pen
  }))
  const linear = byte => byte <= 10 ? byte / 3294.6 : ((byte / 255 + 0.055) / 1.055) ** 2.4
  const light = (bytes, at) =>
    0.05 + 0.2126 * linear(bytes[at]) + 0.7152 * linear(bytes[at + 1]) + 0.0722 * linear(bytes[at + 2])
  return [...document.querySelectorAll(selector)].map(mark => {
    const { x, y, width, height } = mark.getBoundingClientRect()
    const [a, b] = [shown, hidden].map(pen => pen.getImageData(x - 1, y - 1, width + 3, height + 3).data)
    let most = 1
    for (let at = 0; at < a.length; at += 4) {
      most = Math.max(most, light(a, at) / light(b, at), light(b, at) / light(a, at))
    }
    return most
  })
}"""


def contrasts(tab, selector):
    shown = tab.screenshot()
    tab.run(SET_VISIBILITY, selector, "hidden")
    hidden = tab.screenshot()
    tab.run(SET_VISIBILITY, selector, "")
    found = tab.run(COMPARE, selector, shown, hidden)
    assert found, f"nothing matches {selector}"
    return found


def forced(theme):
    return {**STILL, "forced-colors": "active", "prefers-color-scheme": theme}


def numerals_and_gauges_can_be_read(tab):
    for theme in ["dark", "light"]:
        tab.open_match(SAVED, forced(theme))
        for selector, least in [(".chart .numeral", 4.5), (".hand .gauge .possible", 3)]:
            worst = min(contrasts(tab, selector))
            if worst < least:
                yield f"{theme}: {selector} has a contrast of {worst:.1f}, and needs {least}"


with open_tab() as tab:
    failures = [*numerals_and_gauges_can_be_read(tab)]

sys.exit("\n".join(failures) or None)
