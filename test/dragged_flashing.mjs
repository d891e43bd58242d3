#!/usr/bin/env node
// Rule 4 while a slider is dragged, in the ways that players have tried.
import { withBrowser } from "./support/browser.mjs"
import { checkDrag, scrollTo, sliderAt, sliders } from "./support/dragging.mjs"
import { inOrder, lab } from "./support/film.mjs"

const size = [1536, 960]

async function dragSpeed(open) {
  const tab = await open("/", size, { zoom: 4 })
  await inOrder(lab(23, 3, 6, 17), scrollTo(sliderAt(sliders.speed), "end"))(tab)
  const path = (seconds) => 23 + 15 * seconds
  await checkDrag(tab, size, { name: "the speed, from 23 to 53", slider: sliders.speed, path, seconds: 2, framesASecond: 30 })
  await tab.close()
}

await withBrowser(process.env.SITE, dragSpeed)
