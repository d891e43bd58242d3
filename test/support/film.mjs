// Sets up scenes, films them, and finds the cameras' screens in the film.
import { luminances } from "./light.mjs"

// A screen is 240 units across, and its pattern and rings stay within this many of its middle.
const patternReach = 94

export const lab = (speed, markings, rateA, rateB) => async (tab) => {
  await tab.click("Lab")
  await tab.slide("Turns a second", speed)
  await tab.slide("Markings", markings)
  await tab.slide("Camera A's snapshots a second", rateA)
  await tab.slide("Camera B's snapshots a second", rateB)
  // The lab takes a moment to follow so many changes, and then rests.
  for (let count = 0; count < 6; count++) await tab.nextFrame(100)
}

export const mysteryX = "/?mystery=pnrhjhcw", mysteryY = "/?mystery=zhcxpgrv"

// Six markings at 59, with camera A at 20, and three markings at 59, with nine suspects.
export const busiestMystery = "/?mystery=hspqgzqg", longestMystery = "/?mystery=vhtwzcgv"

export const accuse = (typed) => async (tab) => {
  await tab.run((typed) => {
    const field = document.querySelector("form input")
    field.value = typed
    field.dispatchEvent(new Event("input", { bubbles: true }))
  }, typed)
  await tab.click("Answer")
}

// This runs in the page. It gives the label of the first choice that fits both filmstrips, or of the
// first that doesn't.
function findChoice(isRight) {
  const fits = (speed) => [...document.querySelectorAll(".monitor")].every((monitor) => {
    const rate = Number(monitor.querySelector(".rate b").textContent)
    const markings = monitor.querySelectorAll(".screen .marking").length
    const drawn = monitor.querySelectorAll(".filmstrip .pattern")[1].transform.baseVal[0].angle
    return speed * markings % rate === Math.round(drawn * rate * markings / 360)
  })

  return [...document.querySelectorAll(".choice")].find((choice) => fits(parseInt(choice.ariaLabel)) === isRight).ariaLabel
}

export const solve = async (tab) => tab.click(await tab.run(findChoice, true))
export const miss = async (tab) => tab.click(await tab.run(findChoice, false))

// Each step is a button's label, or a function.
export const inOrder = (...steps) => async (tab) => {
  for (const step of steps) await (typeof step === "string" ? tab.click(step) : step(tab))
}

// This runs in the page. It gives each screen's box in the display's pixels.
export function findScreens() {
  const zoomed = ({ x, y, width, height }) => new DOMRect(...[x, y, width, height].map((n) => n * devicePixelRatio))
  return [...document.querySelectorAll(".monitor:has(.screen)")].map((monitor) => ({
    name: monitor.ariaLabel,
    rate: Number(monitor.querySelector(".rate b").textContent),
    hasRings: monitor.querySelector(".rings") !== null,
    box: zoomed(monitor.querySelector(".screen").getBoundingClientRect()).toJSON(),
  }))
}

// The places in a frame of all of a screen's pixels, and of those that its pattern never reaches.
export function pixelsOf({ left, top, right, bottom }, [width, height]) {
  if (top < 0 || bottom > height) throw new Error("a screen is out of the window")
  const all = [], outer = []
  for (let y = Math.ceil(top); y < Math.floor(bottom); y++) {
    for (let x = Math.ceil(left); x < Math.floor(right); x++) {
      const distance = Math.hypot(x + 0.5 - (left + right) / 2, y + 0.5 - (top + bottom) / 2)
      all.push(y * width + x)
      if (distance * 240 / (right - left) > patternReach) outer.push(y * width + x)
    }
  }

  return { all, outer }
}

// The page repeats each second, so one second shows all that it does.
export async function film(tab, framesASecond) {
  const frames = []
  for (let count = 0; count <= framesASecond; count++) {
    await tab.nextFrame(1000 / framesASecond)
    frames.push(luminances(await tab.screenshot()))
  }

  return frames
}
