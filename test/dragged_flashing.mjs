#!/usr/bin/env node
// Rule 18 while a slider is dragged, in the ways that players have tried.
import { withBrowser } from "./support/browser.mjs"
import { checkDrag, toAndFro } from "./support/dragging.mjs"
import { inOrder, lab, scrollTo, sliderAt, sliders } from "./support/play.mjs"
import { report } from "./support/report.mjs"

const size = [1536, 960]

async function dragSpeed(open) {
  const tab = await open("/", size, { zoom: 4 })
  await inOrder(lab(23, 3, 6, 17), scrollTo(sliderAt(sliders.speed), "end"))(tab)
  const path = (seconds) => 23 + 15 * seconds
  await checkDrag(tab, size, { name: "the speed, from 23 to 53", slider: sliders.speed, path, seconds: 2, framesASecond: 30 })
  await tab.close()
}

async function sweepReplay(open, zoom) {
  const tab = await open("/", size, { zoom })
  await inOrder(lab(60, 6, 3, 3), scrollTo(sliderAt(sliders.replay), "start"))(tab)
  const name = `the replay, to and fro at ${100 * zoom}% zoom`
  await checkDrag(tab, size, { name, slider: sliders.replay, path: toAndFro(0, 1e6, 4), framesASecond: 32 })

  await tab.slide(sliders.replay, 1e6)
  for (let count = 0; count < 15; count++) await tab.nextFrame(1000 / 60)
  const turns = await tab.run(() => [...document.querySelectorAll(".trail")].map(
    (trail) => Math.round(trail.getTotalLength() / (2 * Math.PI * 124.5)))) // That's the spiral's average radius.
  report(turns.join() === "20,20", `at the far end, the spirals have ${turns.join(" and ")} turns`)
  await tab.close()
}

await withBrowser(process.env.SITE, async (open) => {
  await dragSpeed(open)
  for (const zoom of [1, 2, 3, 4]) await sweepReplay(open, zoom)
})
