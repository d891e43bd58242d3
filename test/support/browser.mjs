// Opens the built site in Chromium, with time stopped, so that a script can film it frame by frame.
// A page test can't do that, since each of its steps finishes the CSS animations.
import { spawn } from "node:child_process"
import { once } from "node:events"
import { mkdtemp, readFile, rm } from "node:fs/promises"
import { createServer } from "node:http"
import { tmpdir } from "node:os"
import { join } from "node:path"

// Chromium's five sizes of text, from Very small to Very large.
export const textSizes = [9, 12, 16, 20, 24]

// This runs in the page. Frames and animations move on only when `nextFrame` is called.
function stopTime() {
  const waiting = new Map()
  let now = 0, lastId = 0
  window.requestAnimationFrame = (callback) => (waiting.set(++lastId, callback), lastId)
  window.cancelAnimationFrame = (id) => waiting.delete(id)
  window.nextFrame = async (milliseconds) => {
    now += milliseconds
    for (const animation of document.getAnimations()) {
      if (animation.playState === "running") animation.currentTime += milliseconds
    }

    const callbacks = [...waiting.values()]
    waiting.clear()
    for (const callback of callbacks) callback(now)
    await new Promise((resolve) => setTimeout(resolve))
  }
}

async function serve(site) {
  const server = createServer(async (request, response) => {
    const { pathname } = new URL(request.url, "http://site")
    const body = await readFile(join(site, pathname === "/" ? "index.html" : pathname)).catch(() => null)
    const type = { js: "text/javascript", css: "text/css" }[pathname.split(".").pop()] ?? "text/html"
    response.writeHead(body ? 200 : 404, { "content-type": type }).end(body)
  })

  await once(server.listen(0, "127.0.0.1"), "listening")
  return server
}

// Returns a function that sends one command of the DevTools protocol, and waits for its result.
function connect(chromium) {
  const [, , , commands, replies] = chromium.stdio
  const pending = new Map()
  let lastId = 0, unread = ""
  replies.setEncoding("utf8").on("data", (text) => {
    const messages = (unread + text).split("\0")
    unread = messages.pop()
    for (const { id, result, error } of messages.map((message) => JSON.parse(message))) {
      if (error) pending.get(id)?.reject(new Error(error.message))
      else pending.get(id)?.resolve(result)
      pending.delete(id)
    }
  })

  chromium.on("exit", () => pending.forEach(({ reject }) => reject(new Error("Chromium ended"))))
  return (method, params, sessionId) => new Promise((resolve, reject) => {
    pending.set(++lastId, { resolve, reject })
    commands.write(JSON.stringify({ id: lastId, method, params, sessionId }) + "\0")
  })
}

async function openTab(send, url, size, { textSize = 16, zoom = 1, forcedColors, isLasting, prepare } = {}) {
  const { browserContextId } = isLasting ? {} : await send("Target.createBrowserContext")
  const { targetId } = await send("Target.createTarget", { url: "about:blank", browserContextId })
  const { sessionId } = await send("Target.attachToTarget", { targetId, flatten: true })
  const call = (method, params) => send(method, params, sessionId)

  // Runs a function in the page, and returns its result.
  async function run(code, ...values) {
    const expression = `(${code})(...${JSON.stringify(values)})`
    const reply = await call("Runtime.evaluate", { expression, awaitPromise: true, returnByValue: true })
    if (reply.exceptionDetails) throw new Error(reply.exceptionDetails.exception.description)
    return reply.result.value
  }

  // Zooming lays the page out in a window that's so many times smaller, and enlarges each pixel.
  function resize(size) {
    const [width, height] = size.map((length) => length / zoom)
    return call("Emulation.setDeviceMetricsOverride", { width, height, deviceScaleFactor: zoom, mobile: false })
  }

  // Opens the address, and waits until the page is drawn.
  async function load() {
    await call("Page.navigate", { url })
    await run(async () => {
      for (let tries = 0; !document.querySelector(".screen"); tries++) {
        if (tries === 3000) throw new Error("the page drew no screens")
        await new Promise((resolve) => setTimeout(resolve, 20))
      }
    })

    await call("Animation.setPlaybackRate", { playbackRate: 0 })
  }

  await call("Page.enable")
  await call("Page.addScriptToEvaluateOnNewDocument", { source: `(${stopTime})()` })
  await resize(size)
  await call("Page.setFontSizes", { fontSizes: { standard: textSize } })
  if (forcedColors) {
    const features = [{ name: "forced-colors", value: "active" }, { name: "prefers-color-scheme", value: forcedColors }]
    await call("Emulation.setEmulatedMedia", { features })
  }

  const source = prepare ? `(${prepare[0]})(...${JSON.stringify(prepare.slice(1))})` : ""
  const { identifier } = await call("Page.addScriptToEvaluateOnNewDocument", { source })
  await load()
  await call("Page.removeScriptToEvaluateOnNewDocument", { identifier })
  return {
    run,
    resize,
    nextFrame: (milliseconds) => run((milliseconds) => nextFrame(milliseconds), milliseconds),
    click: (label) => run(async (label) => {
      const hasLabel = (button) => (button.ariaLabel ?? button.textContent) === label
      ;[...document.querySelectorAll("button")].find(hasLabel).click()
      await nextFrame(0)
    }, label),
    slide: (label, value) => run(async (label, value) => {
      const slider = document.querySelector(`input[aria-label="${label}"]`)
      slider.value = value
      slider.dispatchEvent(new Event("input", { bubbles: true }))
      await nextFrame(0)
    }, label, value),
    async screenshot() {
      const { data } = await call("Page.captureScreenshot", { optimizeForSpeed: true })
      return Buffer.from(data, "base64")
    },
    close: () => send("Target.disposeBrowserContext", { browserContextId }),
  }
}

function launch(profile) {
  const { CHROME, CHROME_PATH, STET_NO_BROWSER_SANDBOX } = process.env
  const flags = [
    "--headless",
    "--remote-debugging-pipe",
    "--disable-background-networking",
    "--force-color-profile=srgb",
    // Otherwise a shape's edge can be shaded differently when something near it is redrawn.
    "--disable-partial-raster",
    `--user-data-dir=${profile}`,
    ...(STET_NO_BROWSER_SANDBOX === "1" ? ["--no-sandbox"] : []),
  ]

  const stdio = ["ignore", "ignore", "ignore", "pipe", "pipe"]
  const chromium = spawn(CHROME_PATH ?? CHROME ?? "chromium", flags, { stdio, detached: true })
  const hasEnded = once(chromium, "exit")
  return {
    send: connect(chromium),
    quit: () => (chromium.kill(), hasEnded),
    // It has a process group of its own, so none of its processes gets the chance to save anything.
    kill: () => (process.kill(-chromium.pid, "SIGKILL"), hasEnded),
  }
}

// Calls `work` with a function that opens an address in a new tab, whose size is in the display's
// pixels. Its settings are the browser's `textSize`, in pixels, its `zoom`, where 2 is 200%, and its
// `forcedColors`, which may be "light" or "dark". `prepare` is a function and its arguments, to run
// once before the page does. A tab has its own storage, unless it `isLasting`.
//
// `work` also gets a function that kills the browser, and starts it again.
export async function withBrowser(site, work) {
  const profile = await mkdtemp(join(tmpdir(), "spinning-"))
  let browser = launch(profile)
  const server = await serve(site)
  const origin = `http://127.0.0.1:${server.address().port}`
  async function crash() {
    await browser.kill()
    browser = launch(profile)
  }

  try {
    return await work((address, size, settings) => openTab(browser.send, origin + address, size, settings), crash)
  } finally {
    await browser.quit()
    server.close()
    await rm(profile, { recursive: true, force: true, maxRetries: 10 })
  }
}
