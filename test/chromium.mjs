// Opens the built site in Chromium, for the settings that a page test can't change.
import { spawn } from "node:child_process"
import { mkdtempSync, readFileSync, rmSync } from "node:fs"
import { createServer } from "node:http"
import { tmpdir } from "node:os"
import { join } from "node:path"

// This runs in the page before its own script. Frames come only when they're asked for, at four to
// a second, and every egg has the same seed.
function takeControl(seed) {
  let waiting = [], now = 0
  window.requestAnimationFrame = callback => waiting.push(callback)
  crypto.getRandomValues = words => words.fill(1e9 + seed)
  window.nextFrame = async () => {
    now += 250
    for (const callback of waiting.splice(0)) callback(now)
    await scheduler.yield()
    for (const animation of document.getAnimations()) {
      if (animation.effect.getTiming().iterations != Infinity) animation.finish()
    }
  }
  window.shown = selector =>
    [...document.querySelectorAll(selector)].filter(element => element.checkVisibility())
  window.labeled = label =>
    shown("button, label").findLast(it => it.innerText.trim() == label || it.ariaLabel == label)
}

function serve(folder) {
  const server = createServer((request, response) => {
    const path = request.url == "/" ? "/index.html" : request.url
    response.setHeader("content-type", path.endsWith(".js") ? "text/javascript" : "text/html")
    try { response.end(readFileSync(join(folder, path))) } catch { response.writeHead(404).end() }
  })

  return new Promise(resolve => server.listen(0, "127.0.0.1", () => resolve(server)))
}

function launch(profile) {
  const flags = ["--headless", "--remote-debugging-pipe", `--user-data-dir=${profile}`]
  if (process.env.STET_NO_BROWSER_SANDBOX) flags.push("--no-sandbox")
  const child = spawn(process.env.CHROME_PATH ?? "chromium", flags, {
    stdio: ["ignore", "ignore", "ignore", "pipe", "pipe"],
  })

  const replies = new Map()
  let unread = "", sent = 0
  child.stdio[4].setEncoding("utf8").on("data", text => {
    const messages = (unread + text).split("\0")
    unread = messages.pop()
    for (const message of messages.map(it => JSON.parse(it))) replies.get(message.id)?.(message)
  })

  const send = (method, params, sessionId) => new Promise((resolve, reject) => {
    replies.set(++sent, reply => reply.error ? reject(reply.error) : resolve(reply.result))
    child.stdio[3].write(JSON.stringify({ id: sent, method, params, sessionId }) + "\0")
  })

  return { send, exited: new Promise(resolve => child.on("exit", resolve)) }
}

// `prepare` also runs in the page before its script. A phone's scrollbars take up no room.
async function openTab(browser, address, { seed = 7, is_phone = false, prepare = "" } = {}) {
  const context = await browser.send("Target.createBrowserContext")
  const target = await browser.send("Target.createTarget", { url: "about:blank", ...context })
  const { sessionId } = await browser.send("Target.attachToTarget", { ...target, flatten: true })
  const send = (method, params) => browser.send(method, params, sessionId)
  const tab = {
    send,
    async run(code, ...values) {
      const expression = `(${code})(...${JSON.stringify(values)})`
      const reply =
        await send("Runtime.evaluate", { expression, awaitPromise: true, returnByValue: true })
      if (reply.exceptionDetails) throw Error(reply.exceptionDetails.exception.description)
      return reply.result.value
    },
    resize: (width, height) => send("Emulation.setDeviceMetricsOverride", {
      width, height, deviceScaleFactor: 1, mobile: is_phone,
    }),
    setDefaultFont: size => send("Page.setFontSizes", { fontSizes: { standard: size } }),
    press: label => tab.run(async label => { labeled(label).click(); await nextFrame() }, label),
    waitFor: selector => tab.run(async selector => {
      for (let frames = 0; !shown(selector).length; frames++) {
        if (frames == 4 * 600) throw Error(`${selector} never came`)
        await nextFrame()
      }
    }, selector),
  }

  await send("Page.enable")
  await send("Emulation.setTouchEmulationEnabled", { enabled: is_phone })
  await send("Page.addScriptToEvaluateOnNewDocument", {
    source: `(${takeControl})(${seed}); ${prepare}`,
  })
  await tab.resize(360, 360)
  await send("Page.navigate", { url: address })
  while (!await tab.run(() => document.querySelector(".lobby") != null)) continue
  return tab
}

// `test` is given a way to open tabs, each with empty storage, and returns the faults that it found.
export async function inChromium(test) {
  const [server, profile] = [await serve(process.env.SITE), mkdtempSync(join(tmpdir(), "ash-"))]
  const browser = launch(profile)
  try {
    const address = `http://127.0.0.1:${server.address().port}/`
    const faults = await test(options => openTab(browser, address, options))
    for (const fault of faults) console.log(fault)
    process.exitCode = faults.length == 0 ? 0 : 1
  } finally {
    browser.send("Browser.close")
    await browser.exited
    server.close()
    rmSync(profile, { recursive: true, force: true, maxRetries: 5 })
  }
}
