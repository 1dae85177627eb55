#!/usr/bin/env node
// site/font.css stays in step with the other sheets, as the comment at its top asks.
import { readFileSync, readdirSync } from "node:fs"

const read = path => readFileSync(path, "utf8").replace(/\/\*[^]*?\*\//g, "")
const found = (text, pattern) => [...text.matchAll(pattern)].map(match => match.slice(1).join(" "))
const lacking = (wanted, present) => wanted.filter(it => !present.includes(it))

const views = readdirSync("site/src/views").filter(name => name.endsWith(".css"))
const others = ["style.css", ...views.map(name => `src/views/${name}`)]
  .map(path => read(`site/${path}`)).join("\n")
const font = read("site/font.css")

const [set, used] = [found(font, /(--floor[\w-]*):/g), found(others, /var\((--floor[\w-]*)/g)]

// Each change of layout is known by its direction and its rems, as in "width 40".
const followed = found(font, /(width|height) > calc\(+([\d.]+)/g)
const changes = found(others, /\(max-(width|height): ([\d.]+)rem\)/g)

const faults = [
  ...lacking(used, set).map(it => `font.css doesn't set ${it}`),
  ...lacking(set, used).map(it => `no sheet uses ${it}`),
  ...lacking(followed, changes).map(it => `font.css follows a change at ${it}rem, which has moved`),
  ...found(others, /(@(?:media|container)[^{]*\dpx\))/g).filter(it => !it.includes("* 16px"))
    .map(it => `this belongs in font.css: ${it}`),
]

for (const fault of faults) console.log(fault)
process.exitCode = faults.length == 0 ? 0 : 1
