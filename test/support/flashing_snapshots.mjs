// Films one second of a scene that plays by itself, and measures its pixels against rule 18.
import { film, findScreens, pixelsOf } from "./film.mjs"
import { densestShare, flashingPixels, mostFlashing } from "./light.mjs"
import { report } from "./report.mjs"

const framesASecond = 60
const desktop = [1280, 800]
export const phone = [390, 800]

// How far a screen's average brightness may swing. A ring adds no light where it slips over a
// marking, so a screen that has rings is allowed more.
const mostSwing = 0.01, mostSwingWithRings = 0.04

// How many frames differ from the one before, in any of these pixels.
function countChanges(frames, pixels) {
  return frames.slice(1).filter((frame, i) => pixels.some((at) => frame[at] !== frames[i][at])).length
}

// Each measure of a film, with the most that it may be.
function* measure(frames, screens, size, isPaused) {
  const flashing = densestShare(flashingPixels(frames), size)
  yield { kind: "area", what: "the share of an eyeful that flashes", value: flashing, most: mostFlashing }
  if (isPaused) {
    const value = countChanges(frames, [...frames[0].keys()])
    yield { kind: "pause", what: "the count of frames in which anything moves", value, most: 0 }
  }

  for (const { name, rate, hasRings, box } of screens) {
    const { all, outer } = pixelsOf(box, size)
    const totals = frames.map((frame) => all.reduce((sum, at) => sum + frame[at], 0))
    const swing = Math.max(...totals) / Math.min(...totals) - 1
    const most = hasRings ? mostSwingWithRings : mostSwing
    yield { kind: "brightness", what: `the swing in ${name}'s brightness`, value: swing, most }
    yield { kind: "face", what: `changes around ${name}'s pattern`, value: countChanges(frames, outer), most: 0 }
    yield { kind: "hold", what: `changes of ${name}'s picture`, value: countChanges(frames, all), most: rate }
  }
}

export async function checkSnapshots(open, { name, address = "/", size = desktop, textSize, setUp, isPaused, expected = [] }) {
  const tab = await open(address, size, { textSize })
  await setUp?.(tab)
  const screens = await tab.run(findScreens)
  const frames = await film(tab, framesASecond)
  await tab.close()

  // A film in which the snapshots never came would pass every measure.
  const isFrozen = countChanges(frames, pixelsOf(screens[0].box, size).all) < screens[0].rate - 1
  const measures = [...measure(frames, screens, size, isPaused)]
  const broken = new Set(measures.filter(({ value, most }) => !(value <= most)).map(({ kind }) => kind))
  const passed = [...broken].sort().join() === expected.join() && isFrozen === Boolean(isPaused)
  const details = measures.map(({ what, value, most }) =>
    `${what}: ${Number(value.toFixed(4))}, ${value <= most ? "within" : "OVER"} ${most}`)
  report(passed, `${name}${isFrozen ? ", in which camera A stands still" : ""}`, details)
}
