#!/usr/bin/env node
// The small things are large enough to see, at every size of text. A page test can't set that.
import { textSizes, withBrowser } from "./support/browser.mjs"
import { report } from "./support/report.mjs"

// A ring's line, as a share of the disc's radius.
const boldLine = 0.08

const leastFrame = 44
const [narrowest, widest, widthStep] = [390, 2000, 10]

async function checkRings(open, textSize) {
  const tab = await open("/?puzzle=5-8", [390, 800], { textSize })
  await tab.click("9 turns a second")
  const lines = await tab.run(() =>
    [...document.querySelectorAll(".rings circle")].map((ring) => parseFloat(getComputedStyle(ring).strokeWidth) / 100))
  await tab.close()
  report(lines.length > 0 && Math.min(...lines) >= boldLine, `the rings are bold, in text of ${textSize} pixels`)
}

// This runs in the page. A frame that sticks out of its camera's panel counts as 0 wide.
function findFrames() {
  return [...document.querySelectorAll(".filmstrip svg")].map((frame) => {
    const [box, panel] = [frame, frame.closest(".monitor")].map((part) => part.getBoundingClientRect())
    return panel.left <= box.left && box.right <= panel.right ? Math.min(box.width, box.height) : 0
  })
}

async function checkFrames(open, mode, textSize) {
  const tab = await open("/", [widest, 800], { textSize })
  await tab.click(mode)
  const frames = []
  for (let width = narrowest; width <= widest; width += widthStep) {
    await tab.resize([width, 800])
    frames.push(...await tab.run(findFrames))
  }

  await tab.close()
  const least = Math.min(...frames)
  report(frames.length > 0 && least >= leastFrame, `${mode} has frames of ${least} pixels or more, in text of ${textSize}`)
}

await withBrowser(process.env.SITE, async (open) => {
  for (const textSize of textSizes) {
    await checkRings(open, textSize)
    for (const mode of ["Learn", "Puzzles", "Detective", "Lab"]) await checkFrames(open, mode, textSize)
  }
})
