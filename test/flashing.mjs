#!/usr/bin/env node
// Rule 4, as Chromium paints it: snapshots replace each other without any bright flashing. The
// page repeats each second, so this films one second of each scene, and measures its pixels.
import { withBrowser } from "./support/browser.mjs"
import { densestShare, flashingPixels, luminances, mostFlashing } from "./support/light.mjs"

const framesASecond = 60
const desktop = [1280, 800], phone = [390, 800]

// A screen is 240 units across, and its pattern and rings stay within this many of its middle.
const patternReach = 94

// How far a screen's average brightness may swing. A ring that slips over a dark marking darkens
// nothing, and six rings cover 4% of the disc, so a screen that has rings is allowed that much.
const mostSwing = 0.01, mostSwingWithRings = 0.04

const lab = (speed, markings, rateA, rateB) => async (tab) => {
  await tab.click("Lab")
  await tab.slide("Turns a second", speed)
  await tab.slide("Markings", markings)
  await tab.slide("Camera A's snapshots a second", rateA)
  await tab.slide("Camera B's snapshots a second", rateB)
}

const addStyle = (css) => (tab) => tab.run((css) => {
  document.head.append(Object.assign(document.createElement("style"), { textContent: css }))
}, css)

async function pause(tab) {
  await tab.click("Pause")
  await tab.nextFrame(500) // The button's own color takes a moment to settle.
}

// The last two scenes are broken on purpose, to show that each measure notices what it's for.
const scenes = [
  { name: "the first lesson" },
  { name: "six markings at the highest rate", setUp: lab(22, 6, 20, 19) },
  { name: "the same, with the browser's text set to large", textSize: 20, setUp: lab(22, 6, 20, 19) },
  { name: "two busy screens side by side", size: [480, 700], setUp: lab(22, 6, 20, 20) },
  { name: "a picture that goes both ways, and a still one", setUp: lab(5, 6, 20, 3) },
  { name: "a puzzle on a phone", address: "/?puzzle=6-8", size: phone },
  { name: "a wrong answer's rings", address: "/?puzzle=5-8", setUp: (tab) => tab.click("9 turns a second") },
  { name: "a paused page", size: phone, setUp: pause, isPaused: true },
  {
    name: "screens that are made to blink",
    size: phone,
    setUp: addStyle(`.screen { animation: blink 0.1s steps(2) infinite }
      @keyframes blink { to { background: white; filter: brightness(3) } }`),
    expected: ["area", "brightness", "face", "hold"],
  },
  {
    name: "snapshots that are made to glide",
    size: phone,
    setUp: addStyle(".screen .pattern { animation: glide 1s infinite } @keyframes glide { to { rotate: 9deg } }"),
    expected: ["hold"],
  },
]

function findScreens() {
  return [...document.querySelectorAll(".monitor")].map((monitor) => ({
    name: monitor.ariaLabel,
    rate: Number(monitor.querySelector(".rate b").textContent),
    hasRings: monitor.querySelector(".rings") !== null,
    box: monitor.querySelector(".screen").getBoundingClientRect().toJSON(),
  }))
}

// The places in a frame of all of a screen's pixels, and of those that its pattern never reaches.
function pixelsOf({ left, top, right, bottom }, [width, height]) {
  if (top < 0 || bottom > height) throw new Error("a screen is out of the window")
  const all = [], outer = []
  for (let y = Math.ceil(top); y < Math.floor(bottom); y++) {
    for (let x = Math.ceil(left); x < Math.floor(right); x++) {
      const distance = Math.hypot(x + 0.5 - (left + right) / 2, y + 0.5 - (top + bottom) / 2)
      all.push(y * width + x)
      if (distance * 240 / (right - left) > patternReach) outer.push(y * width + x)
    }
  }

  return { all, outer }
}

// How many frames differ from the one before, in any of these pixels.
function countChanges(frames, pixels) {
  return frames.slice(1).filter((frame, i) => pixels.some((at) => frame[at] !== frames[i][at])).length
}

// Each measure of a film, with the most that it may be.
function* measure(frames, screens, size, isPaused) {
  const flashing = densestShare(flashingPixels(frames), size)
  yield { kind: "area", what: "the share of an eyeful that flashes", value: flashing, most: mostFlashing }
  if (isPaused) {
    const value = countChanges(frames, [...frames[0].keys()])
    yield { kind: "pause", what: "the count of frames in which anything moves", value, most: 0 }
  }

  for (const { name, rate, hasRings, box } of screens) {
    const { all, outer } = pixelsOf(box, size)
    const totals = frames.map((frame) => all.reduce((sum, at) => sum + frame[at], 0))
    const swing = Math.max(...totals) / Math.min(...totals) - 1
    const most = hasRings ? mostSwingWithRings : mostSwing
    yield { kind: "brightness", what: `the swing in ${name}'s brightness`, value: swing, most }
    yield { kind: "face", what: `changes around ${name}'s pattern`, value: countChanges(frames, outer), most: 0 }
    yield { kind: "hold", what: `changes of ${name}'s picture`, value: countChanges(frames, all), most: rate }
  }
}

async function check(open, { name, address = "/", size = desktop, textSize, setUp, isPaused, expected = [] }) {
  const tab = await open(address, size, textSize)
  await setUp?.(tab)
  const screens = await tab.run(findScreens)
  const frames = []
  for (let count = 0; count <= framesASecond; count++) {
    await tab.nextFrame(1000 / framesASecond)
    frames.push(luminances(await tab.screenshot()))
  }

  await tab.close()

  // A film in which the snapshots never came would pass every measure.
  const isFrozen = countChanges(frames, pixelsOf(screens[0].box, size).all) < screens[0].rate - 1
  const measures = [...measure(frames, screens, size, isPaused)]
  const broken = new Set(measures.filter(({ value, most }) => !(value <= most)).map(({ kind }) => kind))
  const passed = [...broken].sort().join() === expected.join() && isFrozen === Boolean(isPaused)
  console.log(`${passed ? "ok" : "FAILED"}: ${name}${isFrozen ? ", in which camera A stands still" : ""}`)
  for (const { what, value, most } of measures) {
    console.log(`  ${what}: ${Number(value.toFixed(4))}, ${value <= most ? "within" : "OVER"} ${most}`)
  }

  if (!passed) process.exitCode = 1
}

await withBrowser(process.env.SITE, async (open) => {
  for (const scene of scenes) await check(open, scene)
})
