#!/usr/bin/env node
// A killed browser costs her nothing that she did two seconds before. Chromium writes its stored
// text to disk a few seconds after the first change, and then not for a minute. So each scene waits
// before she plays, to leave something stale there.
import { setTimeout as sleep } from "node:timers/promises"
import { isDeepStrictEqual } from "node:util"
import { withBrowser } from "./support/browser.mjs"
import { accuse, inOrder, miss, solve } from "./support/play.mjs"
import { report } from "./support/report.mjs"

const withX = { mystery: JSON.stringify({ code: "pnrhjhcw", films: [], crossed_out: [] }) }
const wait = (seconds) => () => sleep(1000 * seconds)
const fresh = { isX: false, films: [], crosses: [], left: "2 films left.", notices: [] }

const scenes = [
  {
    name: "a film and a star",
    steps: ["Detective", wait(8), "Film at 8", "Puzzles", solve, wait(2)],
    after: {
      ...fresh,
      opensOn: "Puzzles",
      tally: ["1 of 18", "1", "1", "0", "0"],
      isX: true,
      films: ["Film at 8: 0 markings a second"],
      left: "1 film left.",
    },
  },
  {
    name: "a proof",
    steps: ["Detective", "Cross out 7", wait(8), "Film at 14", accuse("34"), wait(20)],
    after: { ...fresh, opensOn: "Learn", tally: ["0 of 18", "0", "0", "1", "1"] },
  },
  {
    name: "the end of a streak",
    saved: { progress: `{"has_learned":true,"stars":{"single":1},"streak":5,"best_streak":5}` },
    steps: [wait(8), miss, wait(2)],
    after: { ...fresh, opensOn: "Puzzles", tally: ["1 of 18", "0", "5", "0", "0"] },
  },
]

const textsOf = (tab, selector) =>
  tab.run((selector) => [...document.querySelectorAll(selector)].map((part) => part.textContent), selector)

async function look(tab) {
  const [opensOn] = await textsOf(tab, "[role='tab'][aria-selected='true']")
  await tab.click("Puzzles")
  const stars = await textsOf(tab, ".tally b")
  await tab.click("Detective")
  return {
    opensOn,
    tally: [...stars, ...await textsOf(tab, ".tally b")],
    isX: await tab.run(() => JSON.stringify(localStorage).includes("pnrhjhcw")),
    films: await textsOf(tab, ".clues .camera-b"),
    crosses: await textsOf(tab, ".crossed b"),
    left: (await textsOf(tab, ".pad.camera-b > span")).at(-1),
    notices: (await textsOf(tab, "[role='alert'], .side > .muted")).filter((text) => text.trim() !== ""),
  }
}

// The browser may bring back more than one tab at once.
const check = ({ name, saved = withX, steps, after }) => withBrowser(process.env.SITE, async (open, crash) => {
  const visit = (prepare) => open("/", [1280, 900], { isLasting: true, prepare })
  await inOrder(...steps)(await visit([(saved) => Object.assign(localStorage, saved), saved]))
  await crash()
  const tabs = await Promise.all([visit(), visit()])
  await sleep(2000)
  for (const tab of tabs) {
    const found = await look(tab)
    report(isDeepStrictEqual(found, after), `${name}: ${JSON.stringify(found)}`)
  }
})

await Promise.all(scenes.map(check))
