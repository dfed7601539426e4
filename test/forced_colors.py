#!/usr/bin/env -S python3 -B
"""Measures how well each mark stands out on the screen when the browser forces its own colors."""
import pathlib
import sys

from support.chromium import open_tab

# The sample match, at the first play of its third deal.
SAVED = pathlib.Path("test/support/third_deal.json").read_text()
STILL = {"prefers-reduced-motion": "reduce"}

CHART = [".chart .numeral", ".chart .title", ".thread circle", ".thread path", ".line", ".token .strokes"]
CARDS = [".tablet .strokes", ".nickname", ".worth", ".gauge i"]

# Each scene follows the last. It gives a script that gets there, and the marks to measure.
SCENES = [
    ("", CHART + CARDS + [".legend svg", ".forecast"]),
    ("await click('#sign-12'); await click('#tray-0')", [".tag text", ".mark", ".hunch", ".sign-chip .strokes"]),
    ("await play_until('.ribbon')", CARDS + [".line", ".ribbon", ".pips i"]),
    ("await click('[role=tab][aria-selected=false]')", [".logged .strokes"]),
    ("hide('.logged > *')", [".logged"]),
    ("await play_until('.spent')", [".tablet .strokes", ".worth"]),
    ("await play_until('.odds')", [".odds i"]),
    ("await play_until('.stele')", [".stele .strokes", ".stele text"]),
]

STEPS = """
  const click = selector => {
    document.querySelector(selector).dispatchEvent(new MouseEvent("click", { bubbles: true }))
    return new Promise(done => setTimeout(done, 20))
  }
  const play_until = async selector => {
    for (let moves = 0; moves < 100 && !document.querySelector(selector); moves++) {
      await click(".cloth :is(.primary, .wagers button, .ready)")
    }
  }
  const hide = selector => document.querySelectorAll(selector).forEach(part => part.style.visibility = "hidden")
"""

SET_VISIBILITY = """(selector, visibility) => {
  for (const mark of document.querySelectorAll(selector)) mark.style.visibility = visibility
}"""

# For each mark, the greatest contrast between a pixel with it and the same pixel without it.
COMPARE = """async (selector, ...pictures) => {
  const [shown, hidden] = await Promise.all(pictures.map(async picture => {
    const image = await createImageBitmap(new Blob([Uint8Array.from(atob(picture), c => c.charCodeAt(0))]))
    const pen = new OffscreenCanvas(image.width, image.height).getContext("2d")
    pen.drawImage(image, 0, 0)
    return pen
  }))
  const linear = byte => byte <= 10 ? byte / 3294.6 : ((byte / 255 + 0.055) / 1.055) ** 2.4
  const light = (bytes, at) =>
    0.05 + 0.2126 * linear(bytes[at]) + 0.7152 * linear(bytes[at + 1]) + 0.0722 * linear(bytes[at + 2])
  return [...document.querySelectorAll(selector)].map(mark => {
    const { x, y, width, height } = mark.getBoundingClientRect()
    const [a, b] = [shown, hidden].map(pen => pen.getImageData(x - 1, y - 1, width + 3, height + 3).data)
    let most = 1
    for (let at = 0; at < a.length; at += 4) {
      most = Math.max(most, light(a, at) / light(b, at), light(b, at) / light(a, at))
    }
    return most
  })
}"""


def contrasts(tab, shown, selector):
    tab.run(SET_VISIBILITY, selector, "hidden")
    hidden = tab.screenshot()
    tab.run(SET_VISIBILITY, selector, "")
    found = tab.run(COMPARE, selector, shown, hidden)
    assert found, f"nothing matches {selector}"
    return found


def forced(theme):
    return {**STILL, "forced-colors": "active", "prefers-color-scheme": theme}


def numerals_and_gauges_can_be_read(tab):
    for theme in ["dark", "light"]:
        tab.open_match(SAVED, forced(theme))
        for selector, least in [(".chart .numeral", 4.5), (".hand .gauge .possible", 3)]:
            worst = min(contrasts(tab, tab.screenshot(), selector))
            if worst < least:
                yield f"{theme}: {selector} has a contrast of {worst:.1f}, and needs {least}"


def measure_scenes(tab, media):
    tab.open_match(SAVED, media)
    found = {}
    for scene, (steps, selectors) in enumerate(SCENES):
        tab.run(f"async () => {{ {STEPS}; {steps} }}")
        shown = tab.screenshot()
        found.update({(scene, selector): contrasts(tab, shown, selector) for selector in selectors})
    return found


def is_as_clear(ordinary, now):
    """A mark that's meant to be unseen must stay so. Any other must be about as strong, up to 4.5."""
    return now < 1.05 if ordinary == 1 else now - 1 >= 0.85 * (min(ordinary, 4.5) - 1)


def each_mark_is_as_clear_as_in_ordinary_colors(tab):
    ordinary = measure_scenes(tab, STILL)
    for theme in ["dark", "light"]:
        for (scene, selector), found in measure_scenes(tab, forced(theme)).items():
            pairs = zip(ordinary[scene, selector], found, strict=True)
            for was, now in [pair for pair in pairs if not is_as_clear(*pair)][:1]:
                yield f"{theme}, scene {scene}: {selector} has a contrast of {now:.1f}, and {was:.1f} ordinarily"


with open_tab() as tab:
    failures = [*numerals_and_gauges_can_be_read(tab), *each_mark_is_as_clear_as_in_ordinary_colors(tab)]

sys.exit("\n".join(failures) or None)
