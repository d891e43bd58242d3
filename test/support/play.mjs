// The links, sliders and steps that scenes are set up with. A step is a function that takes a tab.

export const mysteryX = "/?mystery=pnrhjhcw", mysteryY = "/?mystery=zhcxpgrv"

// Six markings at 59, with camera A at 20, and three markings at 59, with nine suspects.
export const busiestMystery = "/?mystery=hspqgzqg", longestMystery = "/?mystery=vhtwzcgv"

export const sliders = {
  speed: "Turns a second",
  markings: "Markings",
  rateA: "Camera A's snapshots a second",
  rateB: "Camera B's snapshots a second",
  replay: "Moment in the replay",
}

export const sliderAt = (label) => `input[aria-label="${label}"]`

export const scrollTo = (selector, block = "center") => (tab) =>
  tab.run((selector, block) => document.querySelector(selector).scrollIntoView({ block }), selector, block)

export const lab = (speed, markings, rateA, rateB) => async (tab) => {
  await tab.click("Lab")
  await tab.slide(sliders.speed, speed)
  await tab.slide(sliders.markings, markings)
  await tab.slide(sliders.rateA, rateA)
  await tab.slide(sliders.rateB, rateB)
  // The lab takes a moment to follow so many changes, and then rests.
  for (let count = 0; count < 6; count++) await tab.nextFrame(100)
}

export const accuse = (typed) => async (tab) => {
  await tab.run((typed) => {
    const field = document.querySelector("form input")
    field.value = typed
    field.dispatchEvent(new Event("input", { bubbles: true }))
  }, typed)
  await tab.click("Answer")
}

// This runs in the page. It gives the label of the first choice that fits both filmstrips, or of the
// first that doesn't.
function findChoice(isRight) {
  const fits = (speed) => [...document.querySelectorAll(".monitor")].every((monitor) => {
    const rate = Number(monitor.querySelector(".rate b").textContent)
    const markings = monitor.querySelectorAll(".screen .marking").length
    const drawn = monitor.querySelectorAll(".filmstrip .pattern")[1].transform.baseVal[0].angle
    return speed * markings % rate === Math.round(drawn * rate * markings / 360)
  })

  return [...document.querySelectorAll(".choice")].find((choice) => fits(parseInt(choice.ariaLabel)) === isRight).ariaLabel
}

export const solve = async (tab) => tab.click(await tab.run(findChoice, true))
export const miss = async (tab) => tab.click(await tab.run(findChoice, false))

// Each step is a button's label, or a function.
export const inOrder = (...steps) => async (tab) => {
  for (const step of steps) await (typeof step === "string" ? tab.click(step) : step(tab))
}
