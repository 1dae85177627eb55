#!/usr/bin/env node
// A whole broadcast with a large default font, in which every caption is looked at in each window.
import { inChromium } from "./chromium.mjs"
import { brokenRules, captionSize, unpainted } from "./layout_rules.mjs"

// The current caption's size in each window, with a default font of 16, 20 and 24 px.
const captionSizes = [
  [390, 844, [16, 17.3, 17.3]],
  [768, 1024, [17.6, 20, 24]],
  [1280, 800, [21.6, 22, 26.4]],
  [1920, 1080, [21.6, 27, 32.4]],
]

// Returns false once the result has been signed off.
async function waitForNextCaption() {
  const current = () => shown(".captions .caption").at(-1).innerText, last = current()
  for (let frames = 0; current() == last; frames++) {
    if (frames > 40 && shown(".results").length) return false
    await nextFrame()
  }

  return true
}

await inChromium(async open => {
  const tab = await open({ prepare: unpainted }), faults = []
  for (const [width, height, expected] of captionSizes) {
    await tab.resize(width, height)
    const sizes = []
    for (const font of [16, 20, 24]) {
      await tab.setDefaultFont(font)
      sizes.push(Math.round(10 * await tab.run(captionSize)) / 10)
    }

    if (`${sizes}` != `${expected}`) faults.push(`at ${width} by ${height}, the captions are ${sizes} px`)
  }

  async function look() {
    for (const [width, height] of [[390, 844], [360, 640], [844, 390], [360, 360]]) {
      await tab.resize(width, height)
      for (const font of [24, 20]) {
        await tab.setDefaultFont(font)
        for (const rule of await tab.run(brokenRules)) {
          faults.push(`${width} by ${height}, ${font} px: ${rule}`)
        }
      }
    }
  }

  await look()
  for (const label of ["Just watch", "Begin coverage"]) await tab.press(label)
  let captions = 0
  for (; await tab.run(waitForNextCaption); captions++) await look()
  if (captions < 60) faults.push(`there were only ${captions} captions`)
  return new Set(faults).values().toArray()
})
