#!/usr/bin/env node
// Rule 14 for a full storage, at Chromium's real limit. A page test's storage is either full or not,
// so it can't have room for her progress or for the kept mystery, but not for both.
import { withBrowser } from "./support/browser.mjs"
import { accuse, inOrder, solve } from "./support/play.mjs"
import { report } from "./support/report.mjs"

const notesOnX = JSON.stringify({ code: "pnrhjhcw", films: [14], watched: 14, crossed_out: [7, 16, 25, 43, 52] })
const progress = (changes) => JSON.stringify({
  has_learned: true, stars: {}, streak: 0, best_streak: 0, proved: 9, with_one_film: 9, ...changes,
})

// This runs in the page. It leaves no room for one more character.
function fillStorage(items) {
  for (const [key, text] of Object.entries(items)) localStorage.setItem(key, text)
  let filler = ""
  for (let size = 2 ** 23; size >= 1; size /= 2) {
    try {
      localStorage.setItem("filler", filler + "x".repeat(size))
      filler += "x".repeat(size)
    } catch {}
  }
}

const scenes = [
  {
    name: "a star takes the mystery's room",
    before: progress(),
    steps: ["Puzzles", solve],
    after: { progress: progress({ stars: { single: 1 }, streak: 1, best_streak: 1 }), mystery: null },
  },
  {
    name: "a proof is saved",
    before: progress(),
    steps: ["Detective", accuse("34")],
    after: { progress: progress({ proved: 10, with_one_film: 10 }), mystery: null },
  },
  {
    name: "a mystery that has given up its room still counts",
    before: progress(),
    steps: ["Puzzles", solve, "Detective", accuse("34")],
    after: {
      progress: progress({ stars: { single: 1 }, streak: 1, best_streak: 1, proved: 10, with_one_film: 10 }),
      mystery: null,
    },
  },
  {
    name: "the mystery is put back if its room wasn't enough",
    before: "{}",
    steps: ["Puzzles", solve],
    after: { progress: "{}", mystery: notesOnX },
    isWarned: true,
  },
]

await withBrowser(process.env.SITE, async (open) => {
  for (const { name, before, steps, after, isWarned = false } of scenes) {
    const tab = await open("/", [1280, 900], { prepare: [fillStorage, { progress: before, mystery: notesOnX }] })
    await inOrder(...steps)(tab)
    const found = await tab.run(() => ({
      progress: localStorage.getItem("progress"),
      mystery: localStorage.getItem("mystery"),
      isWarned: [...document.querySelectorAll("[role='alert']")].some((alert) => alert.textContent.trim() !== ""),
    }))

    const passed = JSON.stringify(found) === JSON.stringify({ ...after, isWarned })
    report(passed, name, passed ? [] : [JSON.stringify(found)])
    await tab.close()
  }
})
