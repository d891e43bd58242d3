#!/usr/bin/env node
// Rule 7. X and Y differ only in their speeds, and both fit films at 12 and 8. So at every step,
// and in every frame, the two pages have to have the same markup and the same pixels.
import { withBrowser } from "./support/browser.mjs"
import { accuse, inOrder, mysteryX, mysteryY } from "./support/play.mjs"
import { report } from "./support/report.mjs"

const fitting = ["Film at 12", "Cross out 7", "Film at 8", "Film at 10", "Film at 12", accuse("6")]

// The last two are there to show that a difference is noticed.
const walks = [
  { name: "films that both fit", steps: [...fitting, "Lab", "Detective", "Pause"], sameFor: 10 },
  { name: "a film that tells them apart", steps: ["Film at 12", "Film at 14"], sameFor: 2 },
  { name: "an answer", steps: [accuse("16")], sameFor: 1 },
]

// This runs in the page. The real disc's bobbing can jump to any phase if time is stopped just as it
// begins, even between two visits to one mystery. So it's held at one moment for each picture.
function holdAnimations() {
  for (const animation of document.getAnimations().filter((each) => each instanceof CSSAnimation)) {
    animation.pause()
    animation.currentTime = 1000
  }
}

// What the page holds at its start and after each step.
async function record(open, address, steps) {
  const tab = await open(address, [1280, 900])
  const records = []
  for (const step of [() => {}, ...steps]) {
    await inOrder(step)(tab)
    const frames = []
    for (let count = 0; count < 12; count++) {
      await tab.nextFrame(45)
      frames.push(await tab.run(() => document.documentElement.outerHTML + JSON.stringify(localStorage)))
    }

    await tab.run(holdAnimations)
    records.push({ markup: frames.join(), pixels: await tab.screenshot() })
  }

  await tab.close()
  return records
}

await withBrowser(process.env.SITE, async (open) => {
  for (const { name, steps, sameFor } of walks) {
    const [x, y] = [await record(open, mysteryX, steps), await record(open, mysteryY, steps)]
    const sameMarkup = x.map(({ markup }, at) => markup === y[at].markup)
    const samePixels = x.map(({ pixels }, at) => pixels.equals(y[at].pixels))
    const passed = [sameMarkup, samePixels].every((same) => same.every((is, at) => is === at < sameFor))
    report(passed, name, [`same markup: ${sameMarkup}`, `same pixels: ${samePixels}`])
  }
})
