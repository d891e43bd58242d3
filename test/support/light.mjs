// Measures the light in screenshots.
import assert from "node:assert"
import { inflateSync } from "node:zlib"

const linear = Float32Array.from({ length: 256 }, (_, byte) => {
  const share = byte / 255
  return share <= 0.04045 ? share / 12.92 : ((share + 0.055) / 1.055) ** 2.4
})

// Each pixel's relative luminance, from 0 for black to 1 for white. This reads only the kind of
// PNG that Chromium writes when it's asked for speed, in which a row is stored as its difference
// from the row above.
export function luminances(png) {
  const [width, height] = [png.readUInt32BE(16), png.readUInt32BE(20)]
  const channels = { 2: 3, 6: 4 }[png[25]]
  const chunks = []
  for (let at = 8; at < png.length; at += 12 + png.readUInt32BE(at)) {
    const isPixels = png.toString("latin1", at + 4, at + 8) === "IDAT"
    if (isPixels) chunks.push(png.subarray(at + 8, at + 8 + png.readUInt32BE(at)))
  }

  const stored = inflateSync(Buffer.concat(chunks))
  const row = new Uint8Array(width * channels)
  const light = new Float32Array(width * height)
  for (let y = 0; y < height; y++) {
    const start = y * (row.length + 1)
    assert.equal(stored[start], 2, "Chromium's screenshots now use another PNG filter")
    for (let i = 0; i < row.length; i++) row[i] += stored[start + 1 + i]
    for (let x = 0, i = 0; x < width; x++, i += channels) {
      light[y * width + x] =
        0.2126 * linear[row[i]] + 0.7152 * linear[row[i + 1]] + 0.0722 * linear[row[i + 2]]
    }
  }

  return light
}

// As in WCAG 2.3.1, a flash is a pair of opposite swings, each of a tenth of white.
export const flashSwing = 0.1

// Marks the pixels that flash more than three times in these frames.
export function flashingPixels(frames) {
  const [darkest, brightest] = [frames[0].slice(), frames[0].slice()]
  const lastWay = new Int8Array(darkest.length), swings = new Uint8Array(darkest.length)
  for (const frame of frames) {
    for (let i = 0; i < frame.length; i++) {
      const light = frame[i]
      if (light < darkest[i]) darkest[i] = light
      if (light > brightest[i]) brightest[i] = light
      const way = light - darkest[i] >= flashSwing ? 1 : brightest[i] - light >= flashSwing ? -1 : 0
      if (way === 0) continue
      if (way !== lastWay[i]) swings[i]++
      lastWay[i] = way
      darkest[i] = brightest[i] = light
    }
  }

  return swings.map((count) => count > 6)
}

// The share of an eyeful that WCAG 2.3.1 allows to flash. An eyeful is any 341 by 256 pixels, which
// is its ten degrees of sight.
export const mostFlashing = 0.25

// The largest share of any eyeful that's marked.
export function densestShare(marks, [width, height]) {
  const [across, down] = [341, 256], stride = width + 1
  const sums = new Int32Array(stride * (height + 1))
  let most = 0
  for (let y = 1; y <= height; y++) {
    for (let x = 1; x <= width; x++) {
      const at = y * stride + x, above = at - down * stride
      sums[at] = marks[(y - 1) * width + x - 1] + sums[at - 1] + sums[at - stride] - sums[at - stride - 1]
      if (x < across || y < down) continue
      most = Math.max(most, sums[at] - sums[at - across] - sums[above] + sums[above - across])
    }
  }

  return most / (across * down)
}
