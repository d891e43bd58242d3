// Films the page, and finds the cameras' screens in the film.
import { luminances } from "./light.mjs"

// A screen is 240 units across, and its pattern and rings stay within this many of its middle.
const patternReach = 94

// This runs in the page. It gives each screen's box in the display's pixels.
export function findScreens() {
  const zoomed = ({ x, y, width, height }) => new DOMRect(...[x, y, width, height].map((n) => n * devicePixelRatio))
  return [...document.querySelectorAll(".monitor:has(.screen)")].map((monitor) => ({
    name: monitor.ariaLabel,
    rate: Number(monitor.querySelector(".rate b").textContent),
    hasRings: monitor.querySelector(".rings") !== null,
    box: zoomed(monitor.querySelector(".screen").getBoundingClientRect()).toJSON(),
  }))
}

// The places in a frame of all of a screen's pixels, and of those that its pattern never reaches.
export function pixelsOf({ left, top, right, bottom }, [width, height]) {
  if (top < 0 || bottom > height) throw new Error("a screen is out of the window")
  const all = [], outer = []
  for (let y = Math.ceil(top); y < Math.floor(bottom); y++) {
    for (let x = Math.ceil(left); x < Math.floor(right); x++) {
      const distance = Math.hypot(x + 0.5 - (left + right) / 2, y + 0.5 - (top + bottom) / 2)
      all.push(y * width + x)
      if (distance * 240 / (right - left) > patternReach) outer.push(y * width + x)
    }
  }

  return { all, outer }
}

// The page repeats each second, so one second shows all that it does.
export async function film(tab, framesASecond) {
  const frames = []
  for (let count = 0; count <= framesASecond; count++) {
    await tab.nextFrame(1000 / framesASecond)
    frames.push(luminances(await tab.screenshot()))
  }

  return frames
}
