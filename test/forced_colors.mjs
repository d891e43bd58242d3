#!/usr/bin/env node
// Forced colors replace the page's background, but leave an SVG's own colors alone. So this measures
// the pixels of what's drawn straight on that background, against the same pixels without it.
import { withBrowser } from "./support/browser.mjs"
import { luminances } from "./support/light.mjs"
import { accuse, inOrder, mysteryX } from "./support/play.mjs"
import { report } from "./support/report.mjs"

// At this zoom, even a thin stroke has some solid pixels.
const zoom = 2, size = [zoom * 700, zoom * 2000]

// These are all the screens that have a map.
const scenes = [
  { name: "an answered puzzle", address: "/?puzzle=4-77", steps: ["22 turns a second"] },
  { name: "a hint", address: "/?puzzle=4-77", steps: ["Take a hint"], hasReplay: false },
  { name: "a lesson", steps: ["Speed 6"] },
  { name: "an answered mystery", address: mysteryX, steps: [accuse("35")] },
  { name: "the lab", steps: ["Lab"] },
]

const contrast = (one, other) => (Math.max(one, other) + 0.05) / (Math.min(one, other) + 0.05)

// For each match, the least contrast that its ink has with anything behind it, and the usual one.
// Text needs the first, but a line may cross another.
async function contrastsOf(tab, shown, selector) {
  const boxes = await tab.run((selector) => [...document.querySelectorAll(selector)].map((part) => {
    part.style.visibility = "hidden"
    const { left, top, right, bottom } = part.getBoundingClientRect()
    return [left, top + scrollY, right, bottom + scrollY].map((n) => Math.round(n * devicePixelRatio))
  }), selector)
  const behind = luminances(await tab.screenshot())
  await tab.run((selector) => document.querySelectorAll(selector).forEach((part) => part.style.visibility = ""), selector)

  return boxes.map(([left, top, right, bottom]) => {
    const inked = []
    for (let y = top; y < bottom; y++) {
      for (let at = y * size[0] + left; at < y * size[0] + right; at++) {
        if (shown[at] !== behind[at]) inked.push(at)
      }
    }

    if (inked.length === 0) return { least: 1, usual: 1 }
    const boldness = (at) => contrast(shown[at], behind[at])
    const ink = shown[inked.reduce((best, at) => boldness(at) > boldness(best) ? at : best)]
    const contrasts = Float32Array.from(inked, (at) => contrast(ink, behind[at])).sort()
    return { least: contrasts[0], usual: contrasts[contrasts.length >> 1] }
  })
}

async function check(open, { name, address = "/", steps, hasReplay = true }, forcedColors) {
  const tab = await open(address, size, { zoom, forcedColors })
  await inOrder("Pause", ...steps)(tab)
  await tab.nextFrame(500)
  const shown = luminances(await tab.screenshot())
  const measure = async (kind, selector) => (await contrastsOf(tab, shown, selector)).map((part) => part[kind])
  function expectAtLeast(least, what, found) {
    const worst = Math.min(...found)
    report(found.length > 0 && worst >= least, `${name}, ${forcedColors}: ${what}, ${worst.toFixed(1)} to 1`)
  }

  const text = ".speed-map :is(h2, .legend, .fitting), svg text"
  expectAtLeast(4.5, "the map's text, and any in a drawing", await measure("least", text))
  if (hasReplay) expectAtLeast(3, "the spirals", await measure("usual", ".trail"))

  // A bar that fits has to stand out from the others, which still have to be seen.
  const others = await measure("usual", ".bar:not(.fits)")
  expectAtLeast(3, "the other bars", others)
  expectAtLeast(1.5 * Math.max(...others), "the bars that fit", await measure("usual", ".bar.fits"))
  await tab.close()
}

await withBrowser(process.env.SITE, async (open) => {
  for (const scene of scenes) {
    for (const forcedColors of ["light", "dark"]) await check(open, scene, forcedColors)
  }
})
