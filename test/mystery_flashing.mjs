#!/usr/bin/env node
// Rule 18 and Pause in Detective, measured as in flashing.mjs.
import { withBrowser } from "./support/browser.mjs"
import { accuse, busiestMystery, inOrder, mysteryX } from "./support/play.mjs"
import { check, phone } from "./support/steadiness.mjs"

const scenes = [
  { name: "a mystery, with camera B off", address: busiestMystery, size: phone },
  { name: "a mystery's rings, slipping on both screens", address: busiestMystery, setUp: inOrder("Film at 16", accuse("60")) },
  {
    name: "a mystery that's proved on a paused page",
    address: mysteryX,
    setUp: inOrder("Pause", "Film at 14", accuse("34"), (tab) => tab.nextFrame(500)),
    isPaused: true,
  },
]

await withBrowser(process.env.SITE, async (open) => {
  for (const scene of scenes) await check(open, scene)
})
