#!/usr/bin/env node
// No number in the lab moves a control, at any width, size of text or zoom. Nor does one change the
// page's height, which would move them all if she had scrolled to its foot. Nothing is cut off to
// that end. A page test can't set the size of the text.
import { textSizes, withBrowser } from "./support/browser.mjs"
import { sliders } from "./support/play.mjs"
import { report } from "./support/report.mjs"

// Between them, these have the shortest and the longest of everything that the lab writes.
const extremes = [
  [1, 1, 3, 3], [1, 1, 20, 20], [60, 6, 3, 3], [23, 3, 6, 17], [24, 3, 6, 17], [55, 6, 20, 4],
  [19, 1, 20, 9], [59, 6, 19, 20], [47, 4, 3, 18], [11, 1, 20, 11],
]

let seed = 1
const draw = (low, high) => low + (seed = seed * 48271 % 2147483647) % (high - low + 1)
const drawSetting = () => [draw(1, 60), draw(1, 6), draw(3, 20), draw(3, 20)]

// Most words wrap in the narrow windows. Each size of text gets other widths in between.
const drawWidths = () => [320, 360, 390, ...[340, 380, 420, 460, 520, 600, 700, 850, 1050, 1400].map((n) => draw(n, 1.2 * n))]

// This runs in the page. It names the first thing that a setting moves, or that doesn't fit.
async function findFault(labels, settings) {
  const controls = [...document.querySelectorAll("input, button")]
  const isCutOff = (box) => box.scrollWidth > box.clientWidth || box.scrollHeight > box.clientHeight
  let first
  for (const setting of settings) {
    for (const [at, label] of labels.entries()) {
      const slider = document.querySelector(`input[aria-label="${label}"]`)
      slider.value = setting[at]
      slider.dispatchEvent(new Event("input", { bubbles: true }))
    }

    for (let count = 0; count < 3; count++) await nextFrame(200) // The lab rests between changes.
    const { scrollHeight, scrollWidth, clientWidth } = document.documentElement
    const places = [
      ...controls.map((control) => [control.ariaLabel ?? control.textContent, JSON.stringify(control.getBoundingClientRect())]),
      ["the page's foot", scrollHeight],
    ]

    first ??= places
    const moved = places.find(([, place], at) => place !== first[at][1])
    if (moved) return `${setting} moves ${moved[0]}`
    if (scrollWidth > clientWidth) return `${setting} scrolls sideways`
    if ([...document.querySelectorAll(".panel, .meter")].some(isCutOff)) return `${setting} doesn't fit`
  }
}

async function check(open, textSize, zoom) {
  const tab = await open("/", [320 * zoom, 700 * zoom], { textSize, zoom })
  await tab.click("Lab")
  const labels = [sliders.speed, sliders.markings, sliders.rateA, sliders.rateB], faults = []
  for (const width of drawWidths()) {
    await tab.resize([width * zoom, 700 * zoom])
    const fault = await tab.run(findFault, labels, [...extremes, ...Array.from({ length: 4 }, drawSetting)])
    if (fault) faults.push(`at ${width} pixels, ${fault}`)
  }

  await tab.close()
  report(faults.length === 0, `text of ${textSize} pixels, at ${100 * zoom}% zoom`, faults)
}

await withBrowser(process.env.SITE, async (open) => {
  for (const textSize of textSizes) await check(open, textSize, 1)
  for (const zoom of [2, 4]) await check(open, 16, zoom)
})
