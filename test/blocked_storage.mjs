#!/usr/bin/env node
// With the site's storage blocked, the friendship goes on in order, and nobody is told anything.
import { inChromium } from "./chromium.mjs"
import { unpainted } from "./layout_rules.mjs"

const prepare = `${unpainted}
  for (const area of ["localStorage", "sessionStorage", "indexedDB"]) {
    Object.defineProperty(window, area, { get() { throw new DOMException("", "SecurityError") } })
  }`

const openings = ["Forty-one seasons", "Tea? It’s the ginger one.", "Viewers have written in"]

async function dozeForThreeMinutes(openings) {
  const heard = []
  for (let frames = 0; frames < 4 * 180; frames++) {
    await nextFrame()
    if (document.body.innerText.includes("be saved")) return ["a notice"]
    const opening = openings.find(it => shown(".captions span").at(-1).innerText.startsWith(it))
    if (opening && heard.at(-1) != opening) heard.push(opening)
  }

  return heard
}

await inChromium(async open => {
  const tab = await open({ prepare })
  await tab.press("Begin coverage")
  const heard = await tab.run(dozeForThreeMinutes, openings)
  return `${heard}` == `${openings}` ? [] : [`what came was ${heard}`]
})
