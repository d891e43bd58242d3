#!/usr/bin/env node
// Rule 18 for snapshots, in Puzzles and Detective at 100% zoom. The page repeats each second, so this
// films one second of each scene, and measures its pixels.
import { withBrowser } from "./support/browser.mjs"
import { checkSnapshots, phone } from "./support/flashing_snapshots.mjs"
import { accuse, busiestMystery, inOrder, mysteryX } from "./support/play.mjs"

const scenes = [
  { name: "a puzzle on a phone", address: "/?puzzle=6-8", size: phone },
  { name: "a wrong answer's rings", address: "/?puzzle=5-8", setUp: (tab) => tab.click("9 turns a second") },
  { name: "a mystery, with camera B off", address: busiestMystery, size: phone },
  { name: "a mystery's rings, slipping on both screens", address: busiestMystery, setUp: inOrder("Film at 16", accuse("60")) },
  {
    name: "a mystery that's proved on a paused page",
    address: mysteryX,
    setUp: inOrder("Pause", "Film at 14", accuse("34"), (tab) => tab.nextFrame(500)),
    isPaused: true,
  },
]

await withBrowser(process.env.SITE, async (open) => {
  for (const scene of scenes) await checkSnapshots(open, scene)
})
