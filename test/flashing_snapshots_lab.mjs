#!/usr/bin/env node
// Rule 18 for snapshots, in Learn and the lab at 100% zoom. The page repeats each second, so this
// films one second of each scene, and measures its pixels.
import { withBrowser } from "./support/browser.mjs"
import { checkSnapshots, phone } from "./support/flashing_snapshots.mjs"
import { lab } from "./support/play.mjs"

const addStyle = (css) => (tab) => tab.run((css) => {
  document.head.append(Object.assign(document.createElement("style"), { textContent: css }))
}, css)

async function pause(tab) {
  await tab.click("Pause")
  await tab.nextFrame(500) // The button's own color takes a moment to settle.
}

// The last two scenes are broken on purpose, to show that each measure notices what it's for.
const scenes = [
  { name: "the first lesson" },
  { name: "six markings at the highest rate", setUp: lab(22, 6, 20, 19) },
  { name: "the same, with the browser's text set to large", textSize: 20, setUp: lab(22, 6, 20, 19) },
  { name: "two busy screens side by side", size: [480, 700], setUp: lab(22, 6, 20, 20) },
  { name: "a picture that goes both ways, and a still one", setUp: lab(5, 6, 20, 3) },
  { name: "a paused page", size: phone, setUp: pause, isPaused: true },
  {
    name: "screens that are made to blink",
    size: phone,
    setUp: addStyle(`.screen { animation: blink 0.1s steps(2) infinite }
      @keyframes blink { to { background: white; filter: brightness(3) } }`),
    expected: ["area", "brightness", "face", "hold"],
  },
  {
    name: "snapshots that are made to glide",
    size: phone,
    setUp: addStyle(".screen .pattern { animation: glide 1s infinite } @keyframes glide { to { rotate: 9deg } }"),
    expected: ["hold"],
  },
]

await withBrowser(process.env.SITE, async (open) => {
  for (const scene of scenes) await checkSnapshots(open, scene)
})
