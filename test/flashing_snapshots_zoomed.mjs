#!/usr/bin/env node
// Rule 18 for snapshots on a zoomed page, where one screen can fill an eyeful by itself.
import { isDeepStrictEqual } from "node:util"
import { withBrowser } from "./support/browser.mjs"
import { film, findScreens, pixelsOf } from "./support/film.mjs"
import { densestShare, flashingPixels, mostFlashing } from "./support/light.mjs"
import { lab } from "./support/play.mjs"
import { report } from "./support/report.mjs"

// Each zoom has to divide this into whole pixels.
const size = [1296, 516]
const zooms = [1, 1.5, 2, 3, 4]
const rates = [20, 19]

// At speed 5, camera A goes both ways, so the same pixels swing at every snapshot.
const scenes = [
  { speed: 22, readings: ["−8 markings a second", "−1 marking a second"] },
  { speed: 5, readings: ["half a gap each snapshot", "−8 markings a second"] },
]

// A new snapshot changes thousands of pixels. At some zooms, Chromium also shades a few dozen on
// the shapes' edges differently when it redraws the same picture.
function countSnapshots(frames, pixels) {
  const isNew = (frame, i) => pixels.filter((at) => frame[at] !== frames[i][at]).length > 500
  return frames.slice(1).filter(isNew).length
}

async function check(open, { speed, readings }, zoom) {
  const tab = await open("/", size, { zoom })
  await lab(speed, 6, ...rates)(tab)
  await tab.run(() => document.querySelector(".screen").scrollIntoView({ block: "center" }))
  const meters = await tab.run(() => [...document.querySelectorAll(".meter b")].map((b) => b.textContent))
  const screens = await tab.run(findScreens)
  const frames = await film(tab, Math.max(...rates))
  await tab.close()

  const share = densestShare(flashingPixels(frames), size)
  const changes = screens.map(({ box }) => countSnapshots(frames, pixelsOf(box, size).all))
  const passed = share <= mostFlashing && isDeepStrictEqual([changes, meters], [rates, readings])
  report(passed, `six markings at speed ${speed}, at ${100 * zoom}% zoom`, [
    `${share.toFixed(3)} of an eyeful flashes, in ${changes.join(" and ")} snapshots: ${meters.join(", ")}`,
  ])
}

await withBrowser(process.env.SITE, async (open) => {
  for (const scene of scenes) {
    for (const zoom of zooms) await check(open, scene, zoom)
  }
})
