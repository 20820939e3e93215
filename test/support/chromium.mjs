// Drives the built site in Chromium, for what a page test can't ask: the pixels under forced
// colors, and where each word falls on paper.
import { spawn } from "node:child_process"
import { once } from "node:events"
import { mkdtemp, readFile, rm } from "node:fs/promises"
import { createServer } from "node:http"
import { tmpdir } from "node:os"
import { extname, join } from "node:path"
import { setTimeout as sleep } from "node:timers/promises"

const contentTypes = { ".html": "text/html", ".js": "text/javascript", ".css": "text/css" }

function serveSite() {
  return createServer(async (request, response) => {
    const name = request.url === "/" ? "index.html" : request.url
    const body = await readFile(join(process.env.SITE, name)).catch(() => null)
    const type = contentTypes[extname(name)] ?? "application/octet-stream"
    response.writeHead(body ? 200 : 404, { "content-type": type }).end(body)
  }).listen(0, "127.0.0.1")
}

// Returns a function that sends a command of the DevTools protocol, and gives its answer.
function connect(chromium) {
  const waiting = new Map()
  let unread = ""
  chromium.stdio[4].setEncoding("utf8").on("data", text => {
    const messages = (unread + text).split("\0")
    unread = messages.pop()
    for (const message of messages.map(one => JSON.parse(one))) waiting.get(message.id)?.(message)
  })

  return (method, params, sessionId) => new Promise((resolve, reject) => {
    const id = waiting.size + 1
    waiting.set(id, ({ error, result }) => error ? reject(Error(error.message)) : resolve(result))
    chromium.stdio[3].write(JSON.stringify({ id, method, params, sessionId }) + "\0")
  })
}

async function openTab(sendToBrowser, url) {
  const { targetId } = await sendToBrowser("Target.createTarget", { url })
  const { sessionId } = await sendToBrowser("Target.attachToTarget", { targetId, flatten: true })
  const send = (method, params) => sendToBrowser(method, params, sessionId)

  // Runs a function in the page, where it can use its arguments but none of the script's names.
  async function run(code, ...values) {
    const { result, exceptionDetails } = await send("Runtime.evaluate", {
      expression: `(${code})(...${JSON.stringify(values)})`,
      awaitPromise: true,
      returnByValue: true,
    })
    if (exceptionDetails) throw Error(exceptionDetails.exception.description)
    return result.value
  }

  while (!await run(() => !!document.querySelector("main")).catch(() => false)) await sleep(50)

  return {
    send,
    run,

    // With reduced motion, nothing is caught halfway through sliding.
    async emulate({ width, media = "screen", features = {} }) {
      const all = Object.entries({ "prefers-reduced-motion": "reduce", ...features })
      await send("Emulation.setEmulatedMedia", {
        media,
        features: all.map(([name, value]) => ({ name, value })),
      })
      await send("Emulation.setScrollbarsHidden", { hidden: true })
      await send("Emulation.setDeviceMetricsOverride", {
        width,
        height: 2400,
        deviceScaleFactor: 1,
        mobile: false,
      })
    },

    click: label => run(label => [...document.querySelectorAll("button, input")]
      .find(one => (one.ariaLabel ?? one.textContent.trim()) === label).click(), label),
  }
}

// `check` is given a tab with the samples in it, and returns the faults that it found.
export async function checkSite(check) {
  const server = serveSite()
  await once(server, "listening")
  const profile = await mkdtemp(join(tmpdir(), "chromium-"))
  const sandbox = process.env.STET_NO_BROWSER_SANDBOX === "1" ? ["--no-sandbox"] : []
  const chromium = spawn(
    process.env.CHROME ?? process.env.CHROME_PATH ?? "chromium",
    ["--headless", "--remote-debugging-pipe", `--user-data-dir=${profile}`, ...sandbox],
    { stdio: ["ignore", "ignore", "ignore", "pipe", "pipe"], timeout: 300_000 },
  )
  const send = connect(chromium)
  const hasExited = once(chromium, "exit").then(() => server.close())
  try {
    const faults = await check(await openTab(send, `http://127.0.0.1:${server.address().port}/`))
    for (const fault of new Set(faults)) console.error(fault)
    process.exitCode = faults.length === 0 ? 0 : 1
  } finally {
    send("Browser.close")
    await hasExited
    await rm(profile, { recursive: true, force: true, maxRetries: 5 })
  }
}
