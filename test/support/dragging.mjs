// Films a slider as it's dragged, and measures how much of an eyeful flashes.
import { densestShare, flashingPixels, luminances, mostFlashing } from "./light.mjs"
import { report } from "./report.mjs"

// A path gives the slider's value after so many seconds. This one goes there and back, again and again.
export const toAndFro = (from, to, timesASecond) => (seconds) =>
  to + (from - to) * Math.abs(2 * (seconds * timesASecond % 1) - 1)

export async function checkDrag(tab, size, { name, slider, path, seconds = 1, framesASecond = 60 }) {
  const frames = []
  for (let count = 0; count <= seconds * framesASecond; count++) {
    await tab.slide(slider, Math.round(path(count / framesASecond)))
    await tab.nextFrame(1000 / framesASecond)
    frames.push(luminances(await tab.screenshot()))
  }

  let share = 0
  for (let start = 0; start + framesASecond < frames.length; start += framesASecond / 2) {
    share = Math.max(share, densestShare(flashingPixels(frames.slice(start, start + framesASecond + 1)), size))
  }

  report(share <= mostFlashing, `${name}: ${share.toFixed(3)} of an eyeful flashes`)
}
