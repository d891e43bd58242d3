#!/usr/bin/env node
// If the browser won't copy a link, she's shown it until she dismisses it. A page test can't make the
// browser refuse.
import { setTimeout as sleep } from "node:timers/promises"
import { isDeepStrictEqual } from "node:util"
import { withBrowser } from "./support/browser.mjs"
import { report } from "./support/report.mjs"

const address = "/?puzzle=4-77"

// These run in the page.
function refuseToCopy() {
  navigator.clipboard.writeText = navigator.clipboard.write = () => Promise.reject(new DOMException("", "NotAllowedError"))
  document.execCommand = () => false
}

function findToasts() {
  const wordsOf = (toast) => toast.textContent.replace(toast.querySelector("button").textContent, "")
  return [...document.querySelectorAll("[data-kind]")].map((toast) => [toast.dataset.kind, wordsOf(toast)])
}

await withBrowser(process.env.SITE, async (open) => {
  const tab = await open(address, [1280, 900], { prepare: [refuseToCopy] })
  const warning = ["warning", `This browser wouldn't copy the link. It's ${await tab.run(() => location.origin)}${address}`]
  async function expectToasts(seconds, when, expected) {
    await sleep(1000 * seconds)
    await tab.nextFrame(1000 * seconds)
    const found = await tab.run(findToasts)
    report(isDeepStrictEqual(found, expected), `${when}: ${JSON.stringify(found)}`)
  }

  await tab.click("Copy link")
  await expectToasts(1, "once it's refused", [warning])
  await expectToasts(20, "20 seconds later", [warning])
  await tab.click("Dismiss")
  await expectToasts(1, "once it's dismissed", [])
})
