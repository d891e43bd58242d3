#!/usr/bin/env node
// Rule 18 while one of the lab's four numbers is dragged, whatever is in sight. Each part of the lab
// that they can change is filmed with settings that change it the most.
import { withBrowser } from "./support/browser.mjs"
import { checkDrag, checkPart, thumb, toAndFro } from "./support/flashing_drag.mjs"
import { inOrder, lab, scrollTo, sliderAt, sliders } from "./support/play.mjs"

const { speed, markings, rateA } = sliders

// A paused replay shows its whole spiral at every setting.
const scenes = [
  { part: "the real disc", at: ".rig", setting: [1, 1, 7, 9], slider: speed, path: toAndFro(1, 12, 5) },
  { part: "a camera's rate", at: ".rate", slider: rateA, path: toAndFro(3, 20, 4) },
  { part: "a meter", at: ".meter", setting: [1, 1, 4, 4], slider: speed, path: toAndFro(1, 60, 0.3) },
  { part: "a meter", at: ".meter", zoom: 2, setting: [1, 1, 4, 4], slider: speed, path: toAndFro(1, 60, 0.3) },
  { part: "the speed's slider", ...thumb(speed, 42, 60) },
  { part: "the speed's slider, in forced colors", ...thumb(speed, 42, 60), forcedColors: "light" },
  { part: "a paused spiral", at: ".replay-disc", textSize: 16, isPaused: true, slider: rateA, path: toAndFro(3, 20, 4) },
  { part: "a caption", at: "figcaption", setting: [1, 6, 19, 17], slider: speed, path: toAndFro(1, 60, 0.5) },
  { part: "the map", at: ".speed-map svg", setting: [23, 1, 7, 7], slider: markings, path: toAndFro(1, 6, 4) },
  { part: "the map's lists", at: ".fitting", setting: [1, 1, 3, 4], slider: speed, path: toAndFro(1, 60, 0.3) },
]

// On the way, camera A goes both ways again and again, which is the meter's longest reading.
async function dragSpeed(open) {
  const size = [1536, 960]
  const tab = await open("/", size, { zoom: 4 })
  await inOrder(lab(23, 3, 6, 17), scrollTo(sliderAt(speed), "end"))(tab)
  const path = (seconds) => 23 + 15 * seconds
  await checkDrag(tab, size, { name: "the speed, from 23 to 53", slider: speed, path, seconds: 2, framesASecond: 30 })
  await tab.close()
}

await withBrowser(process.env.SITE, async (open) => {
  for (const scene of scenes) await checkPart(open, scene)
  await dragSpeed(open)
})
