#!/usr/bin/env node
// On every screen, in any window and with any default font from 16 to 24 px, the layout keeps its
// rules, and no text is smaller than it is at 16 px. Pass a number to draw more windows.
import { inChromium } from "./chromium.mjs"
import { brokenRules, textSizes, unpainted } from "./layout_rules.mjs"

let dice = 1
const below = limit => (dice = dice * 48271 % 2147483647) % limit
const anyOf = choices => choices[below(choices.length)]

// A layout goes wrong where it has least room, which is just past a change of layout.
function drawLength(changes, font, most) {
  const length = anyOf(changes) * anyOf([16, font]) + below(2)
  return below(4) == 0 ? 360 + below(most - 360) : Math.floor(length)
}

function drawSetting() {
  const font = 17 + below(8)
  const width = drawLength([22.5, 25, 27, 34, 36, 40, 52, 56, 66], font, 2560)
  return [width, drawLength([22.5, 25, 32, 35], font, 1400), font]
}

const named = [[390, 844], [360, 640], [844, 390], [360, 360], [1280, 800]]
const settings = () => [
  ...named.flatMap(window => [[...window, 20], [...window, 24]]),
  ...Array.from({ length: process.argv[2] ?? 25 }, drawSetting),
]

// Marmalade XXVIII has as long a name as any, and our chick will break each of its records.
const notebook = JSON.stringify({ pages: [{ number: 985, climb: {
  venue: "warm_slope", seed: 1, first_split: 200, second_split: 400, seconds: 600, place: 4,
  is_place_shared: false, kicks: 300, naps: 1, best_kick: 100, widest_yawn: 40, longest_nap: 1,
  route: [165150],
} }] })

// Our chick can't be saved, and the notice about that stays up for as long as it's looked at.
const prepare = `${unpainted}
  localStorage.notebook = ${JSON.stringify(notebook)}
  Storage.prototype.setItem = () => { throw new DOMException("", "QuotaExceededError") }
  const after = setTimeout
  setTimeout = (callback, ms) => after(callback, ms > 5000 ? 1e9 : ms)`

const longest = "Good morning, very quietly, from The Warm Slope, scene of Marmalade XXVIII’s 1,300 kicks."
const longestOverReplay = "The right foot. Watch the toes spread: one, two, three. 564 grains."

async function faultsOn(tab, device) {
  const faults = []
  async function look(screen, caption = longest) {
    await tab.run(text => shown(".captions span").at(-1).firstChild.data = text, caption)
    for (const [width, height, large] of settings()) {
      await tab.resize(width, height)
      let usual
      for (const font of [16, large]) {
        await tab.setDefaultFont(font)
        const [broken, sizes] = await tab.run(`() => [(${brokenRules})(), (${textSizes})()]`)
        usual ??= sizes
        for (const text in sizes) if (sizes[text] < usual[text] - 0.01) broken.push(`${text} shrank`)
        faults.push(...broken.map(it => `${device}, ${screen}, ${width} by ${height}, ${font} px: ${it}`))
      }
    }
  }

  await look("lobby")
  for (const label of ["Begin coverage", "Pause"]) await tab.press(label)
  await look("climb")
  for (const [opener, closer] of [["Transcript", "Close"], ["Notebook", "Close"], ["New egg", "Stay"]]) {
    await tab.press(opener)
    await look(opener)
    await tab.press(closer)
  }

  for (const label of ["Just watch", "Resume"]) await tab.press(label)
  await tab.waitFor(".inset")
  await look("replay", longestOverReplay)
  await tab.waitFor(".skip")
  await tab.waitFor(".toast")
  await look("highlights")
  await tab.press("Skip to the result")
  await look("result")
  return faults
}

await inChromium(async open => {
  const tabs = [await open({ prepare }), await open({ prepare, is_phone: true })]
  return (await Promise.all([faultsOn(tabs[0], "mouse"), faultsOn(tabs[1], "touch")])).flat()
})
