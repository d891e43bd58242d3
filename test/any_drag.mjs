#!/usr/bin/env node
// Rule 18, whichever slider she drags and whatever is in sight. Each part of the lab that a slider
// can change is filmed as large as it gets, with settings that change it the most.
import { withBrowser } from "./support/browser.mjs"
import { checkDrag, toAndFro } from "./support/dragging.mjs"
import { lab, scrollTo, sliderAt, sliders } from "./support/play.mjs"

const { speed, markings, rateA, replay } = sliders

// A short, quick drag keeps a slider's thumb on the same few pixels.
const thumb = (slider, from, to) => ({ at: sliderAt(slider), slider, path: toAndFro(from, to, 4), framesASecond: 48 })

// A paused replay shows its whole spiral at every setting.
const scenes = [
  { part: "the real disc", at: ".rig", setting: [1, 1, 7, 9], slider: speed, path: toAndFro(1, 12, 5) },
  { part: "a camera's rate", at: ".rate", slider: rateA, path: toAndFro(3, 20, 4) },
  { part: "a meter", at: ".meter", setting: [1, 1, 4, 4], slider: speed, path: toAndFro(1, 60, 0.3) },
  { part: "a meter", at: ".meter", zoom: 2, setting: [1, 1, 4, 4], slider: speed, path: toAndFro(1, 60, 0.3) },
  { part: "the speed's slider", ...thumb(speed, 42, 60) },
  { part: "the speed's slider, in forced colors", ...thumb(speed, 42, 60), forcedColors: "light" },
  { part: "the replay's slider", ...thumb(replay, 0, 3e5) },
  { part: "a spiral", at: ".dial", textSize: 16, slider: replay, path: toAndFro(0, 1e6, 10) },
  { part: "a paused spiral", at: ".dial", textSize: 16, isPaused: true, slider: rateA, path: toAndFro(3, 20, 4) },
  { part: "a caption", at: "figcaption", setting: [1, 6, 19, 17], slider: speed, path: toAndFro(1, 60, 0.5) },
  { part: "the map", at: ".speed-map svg", setting: [23, 1, 7, 7], slider: markings, path: toAndFro(1, 6, 4) },
  { part: "the map's lists", at: ".fitting", setting: [1, 1, 3, 4], slider: speed, path: toAndFro(1, 60, 0.3) },
]

async function check(open, { part, at, zoom = 4, textSize = 24, forcedColors, setting = [60, 6, 3, 3], isPaused, ...drag }) {
  const size = [384 * zoom, 600]
  const tab = await open("/", size, { zoom, textSize, forcedColors })
  if (isPaused) await tab.click("Pause")
  await lab(...setting)(tab)
  await tab.run((slider) => document.querySelector(slider).focus({ focusVisible: true }), sliderAt(drag.slider))
  await scrollTo(at)(tab)
  await checkDrag(tab, size, { name: `${part}, at ${100 * zoom}% zoom`, framesASecond: 20, ...drag })
  await tab.close()
}

await withBrowser(process.env.SITE, async (open) => {
  for (const scene of scenes) await check(open, scene)
})
