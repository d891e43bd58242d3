#!/usr/bin/env node
// Rule 18 while the replay's slider is dragged.
import { withBrowser } from "./support/browser.mjs"
import { checkDrag, checkPart, thumb, toAndFro } from "./support/flashing_drag.mjs"
import { inOrder, lab, scrollTo, sliderAt, sliders } from "./support/play.mjs"
import { report } from "./support/report.mjs"

const { replay } = sliders

const scenes = [
  { part: "the replay's slider", ...thumb(replay, 0, 3e5) },
  { part: "a spiral", at: ".replay-disc", textSize: 16, slider: replay, path: toAndFro(0, 1e6, 10) },
]

async function sweepReplay(open, zoom) {
  const size = [1536, 960]
  const tab = await open("/", size, { zoom })
  await inOrder(lab(60, 6, 3, 3), scrollTo(sliderAt(replay), "start"))(tab)
  const name = `the replay, to and fro at ${100 * zoom}% zoom`
  await checkDrag(tab, size, { name, slider: replay, path: toAndFro(0, 1e6, 4), framesASecond: 32 })

  await tab.slide(replay, 1e6)
  for (let count = 0; count < 15; count++) await tab.nextFrame(1000 / 60)
  const turns = await tab.run(() => [...document.querySelectorAll(".trail")].map(
    (trail) => Math.round(trail.getTotalLength() / (2 * Math.PI * 124.5)))) // That's the spiral's average radius.
  report(turns.join() === "20,20", `at the far end, the spirals have ${turns.join(" and ")} turns`)
  await tab.close()
}

await withBrowser(process.env.SITE, async (open) => {
  for (const scene of scenes) await checkPart(open, scene)
  for (const zoom of [1, 2, 3, 4]) await sweepReplay(open, zoom)
})
