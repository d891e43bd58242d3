// Films a slider as it's dragged, and measures how much of an eyeful flashes.
import { densestShare, flashingPixels, luminances, mostFlashing } from "./light.mjs"
import { lab, scrollTo, sliderAt } from "./play.mjs"
import { report } from "./report.mjs"

// A path gives the slider's value after so many seconds. This one goes there and back, again and again.
export const toAndFro = (from, to, timesASecond) => (seconds) =>
  to + (from - to) * Math.abs(2 * (seconds * timesASecond % 1) - 1)

// A short, quick drag keeps a slider's thumb on the same few pixels.
export const thumb = (slider, from, to) =>
  ({ at: sliderAt(slider), slider, path: toAndFro(from, to, 4), framesASecond: 48 })

export async function checkDrag(tab, size, { name, slider, path, seconds = 1, framesASecond = 60 }) {
  const frames = []
  for (let count = 0; count <= seconds * framesASecond; count++) {
    await tab.slide(slider, Math.round(path(count / framesASecond)))
    await tab.nextFrame(1000 / framesASecond)
    frames.push(luminances(await tab.screenshot()))
  }

  let share = 0
  for (let start = 0; start + framesASecond < frames.length; start += framesASecond / 2) {
    share = Math.max(share, densestShare(flashingPixels(frames.slice(start, start + framesASecond + 1)), size))
  }

  report(share <= mostFlashing, `${name}: ${share.toFixed(3)} of an eyeful flashes`)
}

// Films one part of the lab, as large as it gets, while a slider that has the focus is dragged.
export async function checkPart(open, { part, at, zoom = 4, textSize = 24, forcedColors, setting = [60, 6, 3, 3], isPaused, ...drag }) {
  const size = [384 * zoom, 600]
  const tab = await open("/", size, { zoom, textSize, forcedColors })
  if (isPaused) await tab.click("Pause")
  await lab(...setting)(tab)
  await tab.run((slider) => document.querySelector(slider).focus({ focusVisible: true }), sliderAt(drag.slider))
  await scrollTo(at)(tab)
  await checkDrag(tab, size, { name: `${part}, at ${100 * zoom}% zoom`, framesASecond: 20, ...drag })
  await tab.close()
}
