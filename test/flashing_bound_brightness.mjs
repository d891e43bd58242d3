#!/usr/bin/env node
// Rule 18, whatever the zoom, the speeds and the rates. A flash takes a swing of a tenth of white, so
// a drawing in which no pixel swings that far between any two angles can't flash, however large it
// is or fast it turns. This turns each drawing by hand, zoomed until its thinnest lines are solid.
import { withBrowser } from "./support/browser.mjs"
import { flashSwing, luminances } from "./support/light.mjs"
import { lab } from "./support/play.mjs"
import { report } from "./support/report.mjs"

// Markings that couldn't be seen would never flash either, so they have to use most of what's allowed.
const leastSwing = 0.08

// Between them, these have every drawing that turns. The real disc fades as it speeds up.
const answer = (tab) => tab.click("9 turns a second")
const scenes = [
  { name: "a screen", drawing: ".screen", setUp: lab(22, 6, 20, 19) },
  { name: "a screen with rings", drawing: ".screen", address: "/?puzzle=5-8", setUp: answer },
  { name: "its rings alone", drawing: ".screen", parts: ".rings", address: "/?puzzle=5-8", setUp: answer },
  { name: "the lab's filmstrip, which a slider can turn", drawing: ".filmstrip svg", setUp: lab(22, 6, 20, 19) },
  { name: "the replay", drawing: ".real .replay-disc", setUp: lab(22, 6, 20, 19) },
  { name: "a wrong speed's replay", drawing: ".guess .replay-disc", address: "/?puzzle=5-8", setUp: answer },
  ...[1, 2, 3, 4, 5, 6].map((speed) => ({
    name: `the real disc at speed ${speed}`,
    drawing: ".rig",
    setUp: lab(speed, 1, 20, 19),
    least: speed === 1 ? leastSwing : 0.001,
  })),
]

// This runs in the page. Rings turn twice as far as markings, so that they meet in several ways.
function turn(drawing, parts, degrees) {
  document.querySelector(drawing).scrollIntoView({ block: "center" })
  document.querySelector(drawing).querySelectorAll(parts).forEach((part, index) => {
    part.setAttribute("transform", `rotate(${degrees * (index + 1)})`)
  })
}

async function check(open, { name, address = "/", drawing, parts = ".pattern, .rings", setUp, least = leastSwing }) {
  const tab = await open(address, [1296, 720], { zoom: 4 })
  await setUp(tab)
  // The replay's tag is bright, but there's only one, and it takes 1.5 seconds or more to come round.
  await tab.run(() => document.querySelectorAll(".tag").forEach((tag) => tag.remove()))
  const frames = []
  for (let degrees = 0; degrees < 360; degrees += 35) {
    await tab.run(turn, drawing, parts, degrees)
    frames.push(luminances(await tab.screenshot()))
  }

  await tab.close()
  const [darkest, brightest] = [Math.min, Math.max].map((pick) =>
    frames.reduce((soFar, frame) => soFar.map((light, at) => pick(light, frame[at]))))
  const swing = brightest.reduce((most, light, at) => Math.max(most, light - darkest[at]), 0)
  report(least <= swing && swing < flashSwing, `${name}, whose pixels swing by up to ${swing.toFixed(3)} of white`)
}

await withBrowser(process.env.SITE, async (open) => {
  for (const scene of scenes) await check(open, scene)
})
