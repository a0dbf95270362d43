#!/usr/bin/env python3
"""Looks at the built page with forced colors, which Stet's page tests can't turn on.

Each shape is photographed with and without it, so it's compared with what's really behind it.
"""
import os
import signal
import sys

sys.dont_write_bytecode = True
from support.chromium import open_site

# These have to stand out from what's behind them by 3 to 1.
SHAPES = [
    "#challenge .chart-height .line-main",
    "#challenge .chart-height .line-flight",
    "#challenge .chart-force .line-main",
    "#challenge .chart-force .lost-edges",
    "#challenge .rig .lost",
    "#challenge .spring",
    "#challenge .follower",
    "#challenge .impact",
    "#challenge .impact::before",
    "#challenge .key-lost::before",
    "#challenge .key-flight::before",
    "#flexing .lever",
    "#flexing .jaw",
    "#reshaping .dial .knob.phase-rise",
    "#reshaping .dial .knob.phase-hold",
    "#reshaping .knobs .phase-rise",
    "#reshaping .knobs .phase-hold",
]

# Shows the spring's figure and a guess's pins, and turns a machine to its flash.
PLAY = """async () => {
  const until = async selector => {
    while (!document.querySelector(selector)) await new Promise(requestAnimationFrame)
  }
  document.querySelector(".desk .primary").click()
  await until(".pin.answer")
  await until(".desk button[aria-disabled='false']")
  const angle = document.querySelector("#stiffening [aria-label='Cam angle']")
  angle.value = 131
  angle.dispatchEvent(new Event("input", { bubbles: true }))
  await until("#stiffening .flash")
}"""

# A selector for one of each kind of thing that's painted in a figure, other than words and controls.
EVERY_SHAPE = """() => {
  const kinds = new Map()
  for (const [number, element] of document.querySelectorAll("figure *").entries()) {
    if (element.closest("button, input, .checklist, table") || !element.checkVisibility()) continue
    element.dataset.shape = number
    const name = [element.parentElement, element]
      .map(part => [part.localName, ...part.classList].join(".")).join(" ")
      .replace(/\\.phase-\\w+/g, "")
    const parts = !element.hasChildNodes() || element instanceof SVGTextElement ? [""] : []
    if (getComputedStyle(element, "::before").content == '""') parts.push("::before")
    for (const part of parts) {
      if (!kinds.has(name + part)) kinds.set(name + part, `[data-shape="${number}"]${part}`)
    }
  }
  return [...kinds]
}"""

# Scrolls to a shape, and gives the part of the page that it's in, with room for an arrow's head.
FIND = """selector => {
  const element = document.querySelector(selector.replace("::before", ""))
  element.scrollIntoView({ block: "center", behavior: "instant" })
  const box = element.getBoundingClientRect()
  const [top, bottom] = [Math.max(box.top - 12, 0), Math.min(box.bottom + 12, innerHeight)]
  return { x: Math.floor(box.x - 12), y: Math.floor(top + scrollY), scale: 1,
           width: Math.ceil(box.width + 24), height: Math.ceil(bottom - top) }
}"""

STYLE = """rule => {
  const sheet = new CSSStyleSheet()
  sheet.replaceSync("* { transition: none !important }" + rule)
  document.adoptedStyleSheets = [sheet]
}"""

# For each row of two pictures, how many pixels differ at all, and how many by 3 to 1.
COMPARE = """async (...pictures) => {
  const [one, other] = await Promise.all(pictures.map(async picture => {
    const bytes = Uint8Array.from(atob(picture), letter => letter.charCodeAt(0))
    const bitmap = await createImageBitmap(new Blob([bytes]))
    const pen = new OffscreenCanvas(bitmap.width, bitmap.height).getContext("2d")
    pen.drawImage(bitmap, 0, 0)
    return pen.getImageData(0, 0, bitmap.width, bitmap.height)
  }))
  const linear = byte => byte <= 10 ? byte / 255 / 12.92 : ((byte / 255 + 0.055) / 1.055) ** 2.4
  const light = ({ data }, at) =>
    0.05 + 0.2126 * linear(data[at]) + 0.7152 * linear(data[at + 1]) + 0.0722 * linear(data[at + 2])
  return Array.from({ length: one.height }, (_, y) => {
    let changed = 0, plain = 0
    for (let x = 0; x < one.width; x++) {
      const [a, b] = [one, other].map(picture => light(picture, 4 * (y * one.width + x)))
      if (a != b) changed++
      if (Math.max(a / b, b / a) >= 3) plain++
    }
    return [changed, plain]
  })
}"""


def measure(tab, selector):
    """How many pixels a shape has, and how many of each row's stand out by 3 to 1."""
    clip, pictures = tab.run(FIND, selector), []
    for rule in ["", selector + " { visibility: hidden !important }"]:
        tab.run(STYLE, rule)
        pictures.append(tab.send("Page.captureScreenshot", clip=clip, optimizeForSpeed=True)["data"])
    rows = tab.run(COMPARE, *pictures)
    return sum(changed for changed, _ in rows), [plain for _, plain in rows if plain]


def plain_pixels(tab, selector):
    return sum(measure(tab, selector)[1])


def faults(tab, usual):
    for name, selector, before in usual:
        now = plain_pixels(tab, selector)
        if now < before / 2:
            yield f"{name} has faded: {now} pixels stand out, where {before} usually do"

    for selector in SHAPES:
        size, rows = measure(tab, selector)

        # Many of a thin line's pixels are on its blurred edges, and a red mark is half on its cam.
        if sum(rows) <= size / 4:
            yield f"{selector} doesn't stand out: {sum(rows)} of its {size} pixels do"

    # The cycloid is the chosen law in the first of these, and not in the second.
    chosen, other = (plain_pixels(tab, f"{chapter} .law-picker > :last-child")
                     for chapter in ["#challenge", "#flexing"])
    if chosen < 2 * other:
        yield "the chosen law looks like the others"

    # An arrow's first rows are above its label.
    _, arrow = measure(tab, "#challenge .impact")
    head = arrow[:12]
    if len(head) < 12 or head != sorted(head) or head[0] * 3 > head[-1]:
        yield f"an arrow's head isn't pointed: its rows are {head} pixels wide"
    if len(arrow) < 100:
        yield "an arrow has no shaft"


def main():
    # A page that never shows what's waited for mustn't hang the tests.
    signal.signal(signal.SIGALRM, lambda *_: sys.exit("the page took over five minutes"))
    signal.alarm(300)

    found = []
    with open_site(os.environ["SITE"]) as (tab, address):
        tab.emulate({"prefers-reduced-motion": "reduce"})
        tab.visit(address, 1000, 800)
        tab.run(PLAY)

        # Whatever stands out in the page's own colors has to with forced ones.
        shapes = [(name, shape, plain_pixels(tab, shape)) for name, shape in tab.run(EVERY_SHAPE)]
        usual = [shape for shape in shapes if shape[2] >= 20]
        assert len(usual) >= 20, "the figures' shapes weren't found"
        for theme in ["light", "dark"]:
            tab.emulate({"forced-colors": "active", "prefers-color-scheme": theme})
            found += [f"{theme}: {fault}" for fault in faults(tab, usual)]

    sys.exit("\n".join(found) or None)


main()
