#!/usr/bin/env node
// The small things are large enough to see, at every size of text. A page test can't set that.
import { textSizes, withBrowser } from "./support/browser.mjs"

// A ring's line, as a share of the disc's radius.
const boldLine = 0.08

function report(passed, what) {
  console.log(`${passed ? "ok" : "FAILED"}: ${what}`)
  if (!passed) process.exitCode = 1
}

async function checkRings(open, textSize) {
  const tab = await open("/?puzzle=5-8", [390, 800], { textSize })
  await tab.click("9 turns a second")
  const lines = await tab.run(() =>
    [...document.querySelectorAll(".rings circle")].map((ring) => parseFloat(getComputedStyle(ring).strokeWidth) / 100))
  await tab.close()
  report(lines.length > 0 && Math.min(...lines) >= boldLine, `the rings are bold, in text of ${textSize} pixels`)
}

await withBrowser(process.env.SITE, async (open) => {
  for (const textSize of textSizes) await checkRings(open, textSize)
})
