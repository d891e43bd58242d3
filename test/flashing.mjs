#!/usr/bin/env node
// Rule 4, as Chromium paints it: snapshots replace each other without any bright flashing. The
// page repeats each second, so this films one second of each scene, and measures its pixels.
import { withBrowser } from "./support/browser.mjs"
import { accuse, busiestMystery, film, findScreens, inOrder, lab, mysteryX, pixelsOf } from "./support/film.mjs"
import { densestShare, flashingPixels, mostFlashing } from "./support/light.mjs"

const framesASecond = 60
const desktop = [1280, 800], phone = [390, 800]

// How far a screen's average brightness may swing. A ring adds no light where it slips over a
// marking, so a screen that has rings is allowed more.
const mostSwing = 0.01, mostSwingWithRings = 0.04

const addStyle = (css) => (tab) => tab.run((css) => {
  document.head.append(Object.assign(document.createElement("style"), { textContent: css }))
}, css)

async function pause(tab) {
  await tab.click("Pause")
  await tab.nextFrame(500) // The button's own color takes a moment to settle.
}

// The last two scenes are broken on purpose, to show that each measure notices what it's for.
const scenes = [
  { name: "the first lesson" },
  { name: "six markings at the highest rate", setUp: lab(22, 6, 20, 19) },
  { name: "the same, with the browser's text set to large", textSize: 20, setUp: lab(22, 6, 20, 19) },
  { name: "two busy screens side by side", size: [480, 700], setUp: lab(22, 6, 20, 20) },
  { name: "a picture that goes both ways, and a still one", setUp: lab(5, 6, 20, 3) },
  { name: "a puzzle on a phone", address: "/?puzzle=6-8", size: phone },
  { name: "a wrong answer's rings", address: "/?puzzle=5-8", setUp: (tab) => tab.click("9 turns a second") },
  { name: "a paused page", size: phone, setUp: pause, isPaused: true },
  { name: "a mystery, with camera B off", address: busiestMystery, size: phone },
  { name: "a mystery's rings, slipping on both screens", address: busiestMystery, setUp: inOrder("Film at 16", accuse("60")) },
  {
    name: "a mystery that's proved on a paused page",
    address: mysteryX,
    setUp: inOrder("Pause", "Film at 14", accuse("34"), (tab) => tab.nextFrame(500)),
    isPaused: true,
  },
  {
    name: "screens that are made to blink",
    size: phone,
    setUp: addStyle(`.screen { animation: blink 0.1s steps(2) infinite }
      @keyframes blink { to { background: white; filter: brightness(3) } }`),
    expected: ["area", "brightness", "face", "hold"],
  },
  {
    name: "snapshots that are made to glide",
    size: phone,
    setUp: addStyle(".screen .pattern { animation: glide 1s infinite } @keyframes glide { to { rotate: 9deg } }"),
    expected: ["hold"],
  },
]

// How many frames differ from the one before, in any of these pixels.
function countChanges(frames, pixels) {
  return frames.slice(1).filter((frame, i) => pixels.some((at) => frame[at] !== frames[i][at])).length
}

// Each measure of a film, with the most that it may be.
function* measure(frames, screens, size, isPaused) {
  const flashing = densestShare(flashingPixels(frames), size)
  yield { kind: "area", what: "the share of an eyeful that flashes", value: flashing, most: mostFlashing }
  if (isPaused) {
    const value = countChanges(frames, [...frames[0].keys()])
    yield { kind: "pause", what: "the count of frames in which anything moves", value, most: 0 }
  }

  for (const { name, rate, hasRings, box } of screens) {
    const { all, outer } = pixelsOf(box, size)
    const totals = frames.map((frame) => all.reduce((sum, at) => sum + frame[at], 0))
    const swing = Math.max(...totals) / Math.min(...totals) - 1
    const most = hasRings ? mostSwingWithRings : mostSwing
    yield { kind: "brightness", what: `the swing in ${name}'s brightness`, value: swing, most }
    yield { kind: "face", what: `changes around ${name}'s pattern`, value: countChanges(frames, outer), most: 0 }
    yield { kind: "hold", what: `changes of ${name}'s picture`, value: countChanges(frames, all), most: rate }
  }
}

async function check(open, { name, address = "/", size = desktop, textSize, setUp, isPaused, expected = [] }) {
  const tab = await open(address, size, { textSize })
  await setUp?.(tab)
  const screens = await tab.run(findScreens)
  const frames = await film(tab, framesASecond)
  await tab.close()

  // A film in which the snapshots never came would pass every measure.
  const isFrozen = countChanges(frames, pixelsOf(screens[0].box, size).all) < screens[0].rate - 1
  const measures = [...measure(frames, screens, size, isPaused)]
  const broken = new Set(measures.filter(({ value, most }) => !(value <= most)).map(({ kind }) => kind))
  const passed = [...broken].sort().join() === expected.join() && isFrozen === Boolean(isPaused)
  console.log(`${passed ? "ok" : "FAILED"}: ${name}${isFrozen ? ", in which camera A stands still" : ""}`)
  for (const { what, value, most } of measures) {
    console.log(`  ${what}: ${Number(value.toFixed(4))}, ${value <= most ? "within" : "OVER"} ${most}`)
  }

  if (!passed) process.exitCode = 1
}

await withBrowser(process.env.SITE, async (open) => {
  for (const scene of scenes) await check(open, scene)
})
