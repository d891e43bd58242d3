#!/usr/bin/env node
// No screen scrolls sideways in a window 320 pixels wide. A page test can't set the size of the text.
import { textSizes, withBrowser } from "./support/browser.mjs"
import { accuse, inOrder, lab, longestMystery, mysteryX, solve } from "./support/play.mjs"
import { report } from "./support/report.mjs"

const size = [320, 640]

// Another tab saves this. It brings the notice, the longest scores, and a star to go on two levels.
const saveDamagedProgress = (tab) => tab.run(() => {
  const stars = { single: 2, twins: 3, trefoil: 3, crowd: 3, snowflake: 3, by_eye: 2, other: 9 }
  const newValue = JSON.stringify({ stars, streak: 4294967295, with_one_film: 4294967295 })
  localStorage.setItem("progress", newValue)
  dispatchEvent(new StorageEvent("storage", { key: "progress", newValue, storageArea: localStorage }))
})

// A step is a button's label, or a function. The page is measured after each.
const lessons = [6, 7, 3, 9].flatMap((speed, at) => [`Lesson ${at + 1}`, "Speed 2", `Speed ${speed}`])
const link = (code, wrong) => [`/?puzzle=${code}`, ["Take a hint", `${wrong} turns a second`, "Copy link"]]
const walks = [
  ["/", [...lessons, "Pause", "Lab", lab(59, 6, 20, 19), lab(5, 6, 20, 3)]],
  ["/", [saveDamagedProgress, "Puzzles", "Take a hint", solve, "On to level 6", solve, "Learn", "Lab", "Detective"]],
  [mysteryX, ["Film at 16", "Film at 8", "Cross out 7", accuse("abc"), accuse("34"), "Copy link", "Next mystery"]],
  [longestMystery, [accuse("59")]],
  [longestMystery, ["Film at 12", accuse("60")]],
  ...[["1-0", 22], ["2-999999", 21], ["3-7", 10], ["4-77", 22], ["5-8", 9], ["6-4", 21]].map((each) => link(...each)),
]

// This runs in the page. It names what scrolls sideways, and what sticks out of its panel or button.
function findOverflows() {
  return [...document.querySelectorAll("html, .panel, .steps button, .pad button, [role='tablist']")]
    .filter((box) => box.scrollWidth > box.clientWidth)
    .map((box) => `${box.className || box.role || "the page"} by ${box.scrollWidth - box.clientWidth}`)
}

async function check(open, [address, steps], textSize) {
  const tab = await open(address, size, { textSize })
  const faults = []
  for (const [count, step] of [() => {}, ...steps].entries()) {
    await inOrder(step)(tab)
    const overflows = await tab.run(findOverflows)
    if (overflows.length > 0) faults.push(`after ${count} steps: ${overflows.join(", ")}`)
  }

  await tab.close()
  report(faults.length === 0, `a walk from ${address}, in text of ${textSize} pixels`, faults)
}

await withBrowser(process.env.SITE, async (open) => {
  for (const textSize of textSizes) {
    for (const walk of walks) await check(open, walk, textSize)
  }
})
