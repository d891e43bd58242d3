#!/usr/bin/env node
// No screen scrolls sideways in a window 320 pixels wide. A page test can't set the size of the text.
import { withBrowser } from "./support/browser.mjs"

const size = [320, 640]

// This runs in the page.
const overflow = () => document.documentElement.scrollWidth - document.documentElement.clientWidth

await withBrowser(process.env.SITE, async (open) => {
  for (const textSize of [20, 24]) {
    const tab = await open("/?puzzle=4-77", size, { textSize })
    await tab.click("22 turns a second")
    const pixels = await tab.run(overflow)
    await tab.close()
    console.log(`${pixels === 0 ? "ok" : "FAILED"}: in text of ${textSize} pixels, it scrolls sideways by ${pixels}`)
    if (pixels !== 0) process.exitCode = 1
  }
})
