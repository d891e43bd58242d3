#!/usr/bin/env node
// Rule 18, whatever the speeds and rates. The films have a few settings, and measure what does flash.
// This measures all that could: every pixel that a turning marking or ring can reach.
import { textSizes, withBrowser } from "./support/browser.mjs"
import { densestShare, mostFlashing } from "./support/light.mjs"
import { accuse, busiestMystery, sliders } from "./support/play.mjs"
import { report } from "./support/report.mjs"

const [narrowest, widest, widthStep] = [360, 2000, 20]

// Between them, these have every drawing that turns, and `count` is how many each has.
const scenes = [
  {
    name: "the lab, with a real disc that's slow enough to show its markings",
    address: "/",
    count: 5,
    async setUp(tab) {
      await tab.click("Lab")
      await tab.slide(sliders.speed, 1)
    },
  },
  {
    name: "a wrong answer, with its rings and four discs in the replay",
    address: "/?puzzle=5-8",
    count: 6,
    setUp: (tab) => tab.click("9 turns a second"),
  },
  { name: "an answered mystery", address: busiestMystery, count: 6, setUp: accuse("60") },
]

// This runs in the page. It gives the ellipse that each drawing's markings and rings sweep. They
// point up before they're turned, and are drawn on a face whose radius is 100.
function findSweeps() {
  const drawings = [...document.querySelectorAll("svg:has(.pattern):not(.filmstrip *)")]
  return drawings.map((drawing) => {
    const shapes = [...drawing.querySelectorAll(".pattern path, .rings circle")]
    const halfStroke = (shape) => parseFloat(getComputedStyle(shape).strokeWidth) / 2
    const reach = Math.max(...shapes.map((shape) => halfStroke(shape) - shape.getBBox().y)) / 100
    const { x, y, width, height } = drawing.querySelector(".face").getBoundingClientRect()
    return { x: x + width / 2, y: scrollY + y + height / 2, across: reach * width / 2, down: reach * height / 2 }
  })
}

// She may scroll anywhere, so this takes the page as a whole.
function shareThatMoves(sweeps, width) {
  const height = Math.ceil(Math.max(...sweeps.map(({ y, down }) => y + down))) + 1
  const marks = new Uint8Array(width * height)
  for (const { x, y, across, down } of sweeps) {
    for (let row = Math.ceil(y - down); row < y + down; row++) {
      const half = across * Math.sqrt(1 - ((row - y) / down) ** 2)
      marks.fill(1, row * width + Math.round(x - half), row * width + Math.round(x + half))
    }
  }

  return densestShare(marks, [width, height])
}

async function check(open, { name, address, count, setUp }, textSize) {
  const tab = await open(address, [widest, 800], { textSize })
  await setUp(tab)
  let worst = { share: 0 }
  for (let width = narrowest; width <= widest; width += widthStep) {
    await tab.resize([width, 800])
    const sweeps = await tab.run(findSweeps)
    if (sweeps.length !== count) throw new Error(`${name} has ${sweeps.length} drawings that turn`)
    const share = shareThatMoves(sweeps, width)
    if (share > worst.share) worst = { share, width }
  }

  await tab.close()
  report(0 < worst.share && worst.share <= mostFlashing, `${name}, in text of ${textSize} pixels`, [
    `${worst.share.toFixed(3)} of an eyeful can move, in a window ${worst.width} wide`,
  ])
}

await withBrowser(process.env.SITE, async (open) => {
  for (const scene of scenes) {
    for (const textSize of textSizes) await check(open, scene, textSize)
  }
})
