#!/usr/bin/env -S python3 -B
"""With forced colors on, words can be read, and a current or picked card stands out."""
import json

from chromium import open_browser

# Gives each piece of text within `selector` with its contrast, from the screenshot's pixels. The
# commonest color under it is the background, and the one that's furthest from that is the ink.
CONTRASTS = """async (png, selector) => {
  const shot = await createImageBitmap(new Blob([Uint8Array.from(atob(png), it => it.charCodeAt())]))
  const pen = new OffscreenCanvas(shot.width, shot.height).getContext('2d')
  pen.drawImage(shot, 0, 0)
  const linear = byte => byte <= 10 ? byte / 255 / 12.92 : ((byte / 255 + 0.055) / 1.055) ** 2.4
  const found = []
  for (const element of document.querySelectorAll(`:is(${selector}), :is(${selector}) *`)) {
    if (element.closest('svg, :disabled')) continue
    for (const node of element.childNodes) {
      if (node.nodeType != Node.TEXT_NODE || !node.data.trim()) continue
      const range = new Range()
      range.selectNode(node)
      const box = range.getBoundingClientRect()
      if (box.width == 0) continue
      const area = [box.x, box.y, box.width, box.height].map(it => it * shot.width / innerWidth)
      const pixels = pen.getImageData(...area).data, counts = new Map()
      for (let at = 0; at < pixels.length; at += 4) {
        const [r, g, b] = [...pixels.slice(at, at + 3)].map(linear)
        const light = 0.2126 * r + 0.7152 * g + 0.0722 * b + 0.05
        counts.set(light, (counts.get(light) ?? 0) + 1)
      }
      const [behind] = [...counts].sort((a, b) => b[1] - a[1])[0]
      const ratios = [...counts.keys()].map(ink => Math.max(ink / behind, behind / ink))
      found.push([node.data.trim(), Math.max(...ratios)])
    }
  }
  return found
}"""

MIDDLES = """selector => [...document.querySelectorAll(selector)].map(it => it.getBoundingClientRect())
  .map(box => ({x: box.x + box.width / 2, y: box.y + box.height / 2}))"""


def expect_readable(tab, selector, *among):
    tab.wait_for("document.getAnimations().every(it => it.playState != 'running')")
    png = tab.call("Page.captureScreenshot")["data"]
    found = tab.run(f"({CONTRASTS})({json.dumps(png)}, {json.dumps(selector)})")
    faint = [(text, round(ratio, 1)) for text, ratio in found if ratio < 4.5]
    assert not faint, faint
    assert found and set(among) <= {text for text, _ in found}, found


def expect_marked(tab, chosen, other):
    """Its border is far thicker than another card's, and in a color that shows."""
    expect = f"""(() => {{
      const [chosen, other] = {json.dumps([chosen, other])}.map(it => getComputedStyle(document.querySelector(it)))
      return parseFloat(chosen.borderTopWidth) >= 3 * parseFloat(other.borderTopWidth)
        && chosen.borderTopColor != getComputedStyle(document.documentElement).backgroundColor
    }})()"""
    assert tab.run(expect), chosen


def open_in_theme(browser, theme):
    tab = browser.open_tab("/?cup=1")
    tab.call("Emulation.setDeviceMetricsOverride", width=1280, height=1000, deviceScaleFactor=2, mobile=False)
    features = {"forced-colors": "active", "prefers-color-scheme": theme}
    tab.call("Emulation.setEmulatedMedia", features=[{"name": k, "value": v} for k, v in features.items()])
    return tab


for theme in ["light", "dark"]:
    print(theme, flush=True)
    with open_browser() as browser:
        tab = open_in_theme(browser, theme)
        tab.click("Ask about 3", "All cups")
        expect_readable(tab, "[aria-current]", "First Shavings", "d2 + d3", "· begun")
        expect_marked(tab, ".cup-card[aria-current]", ".cup-card:not([aria-current])")
        tab.visit("/?cup=4")
        tab.click("Lift the cup", "Show me the dice")
        expect_readable(tab, ".set[aria-pressed=true]", "Under the cup")
        expect_marked(tab, ".set[aria-pressed=true]", ".set[aria-pressed=false]")

        # Then all the words on every screen, so that whatever else is marked as chosen is tried too.
        for presses, screen in [
            ([], ".page"),
            (["Play it again"], "dialog"),
            (["Cover the dice", "Ask about 4", "Ask for a hint", "Add a die"], ".page"),
            (["Undo", "Clear", *(f"Carve {face}" for face in [2, 3, 4] * 2), "Guess these dice"], ".page"),
            (["How to play"], "dialog"),
            (["Close", "All cups"], "dialog"),
        ]:
            tab.click(*presses)
            expect_readable(tab, screen)
            for chosen in tab.run(f"({MIDDLES})('{screen} :is([aria-current], [aria-pressed=true])')"):
                tab.call("Input.dispatchMouseEvent", type="mouseMoved", **chosen)
                expect_readable(tab, screen)
