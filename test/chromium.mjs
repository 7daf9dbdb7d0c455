// Serves the built site and drives it in Chromium, for the scripts in this folder.
import assert from "node:assert/strict"
import { spawn, spawnSync } from "node:child_process"
import { once } from "node:events"
import { mkdtemp, readFile, rm } from "node:fs/promises"
import { createServer } from "node:http"
import { tmpdir } from "node:os"
import { extname, join } from "node:path"
import { setTimeout as sleep } from "node:timers/promises"

const patience = 30_000

// The site is in a folder, as it would be on a shared host.
const folder = "/checkpoint/"

// The first server gets any free port. The browser saves the site under that, so it's then kept.
let port = 0
const address = () => `http://127.0.0.1:${port}${folder}`

const content_types = {
  ".css": "text/css",
  ".html": "text/html",
  ".js": "text/javascript",
  ".svg": "image/svg+xml",
}

// Nothing may be kept in the browser's ordinary cache, where it would hide a missing file.
export async function serve_site(request, response) {
  const file = new URL(request.url, address()).pathname.slice(folder.length) || "index.html"
  const body = await readFile(join(process.env.SITE, file)).catch(() => null)
  response.writeHead(body ? 200 : 404, {
    "cache-control": "no-store",
    "content-type": content_types[extname(file)] ?? "application/octet-stream",
  })
  response.end(body)
}

// Runs `steps` with a server that answers by `respond`.
export async function with_server(respond, steps) {
  const server = createServer(respond).listen(port, "127.0.0.1")
  await once(server, "listening")
  port = server.address().port
  try {
    await steps()
  } finally {
    server.closeAllConnections()
    await once(server.close(), "close")
  }
}

function find_chromium() {
  const { CHROME, CHROME_PATH } = process.env
  const names = [CHROME, CHROME_PATH, "chromium", "chromium-browser", "google-chrome"]
  const found = names.find(name => name && spawnSync(name, ["--version"]).status === 0)
  return found ?? assert.fail("This test needs Chromium, on PATH or in CHROME_PATH.")
}

// Chromium reads DevTools commands from descriptor 3 and answers on 4, with a zero after each.
function connect(chromium) {
  const waiting = new Map()
  let last_id = 0, unread = ""
  chromium.stdio[4].setEncoding("utf8").on("data", text => {
    const messages = (unread + text).split("\0")
    unread = messages.pop()
    for (const message of messages.map(it => JSON.parse(it))) waiting.get(message.id)?.(message)
  })

  return (method, params = {}, sessionId) => new Promise((resolve, reject) => {
    setTimeout(() => reject(new Error(`No answer to ${method}`)), patience).unref()
    waiting.set(++last_id, resolve)
    chromium.stdio[3].write(JSON.stringify({ id: last_id, method, params, sessionId }) + "\0")
  })
}

// Runs `steps` with a folder for the browser to keep its data in.
export async function with_profile(steps) {
  const profile = await mkdtemp(join(tmpdir(), "checkpoint-"))
  try {
    await steps(profile)
  } finally {
    await rm(profile, { recursive: true, force: true, maxRetries: 5 })
  }
}

// Starts the browser afresh, opens the page, runs `steps` on it, and quits.
export async function with_page(profile, query, steps) {
  // Chromium can't have its sandbox as root, and this is Stet's own switch for anyone else.
  const is_unsandboxed = process.getuid?.() === 0 || process.env.STET_NO_BROWSER_SANDBOX === "1"
  const chromium = spawn(find_chromium(), [
    "--headless", "--no-first-run", "--disable-background-networking", "--remote-debugging-pipe",
    `--user-data-dir=${profile}`, ...(is_unsandboxed ? ["--no-sandbox"] : []),
  ], { stdio: ["ignore", "ignore", "ignore", "pipe", "pipe"], timeout: 4 * patience })
  const exited = once(chromium, "exit")
  const send = connect(chromium)
  try {
    const { targetId } = (await send("Target.createTarget", { url: address() + query })).result
    const { sessionId } = (await send("Target.attachToTarget", { targetId, flatten: true })).result
    await steps(new Page(send, sessionId))
  } finally {
    await send("Browser.close").catch(() => chromium.kill())
    await exited
  }
}

class Page {
  constructor(send, session) { Object.assign(this, { send, session }) }

  // Runs a function in the page. It gives no answer if it threw, or the page was still loading.
  async run(script, ...inputs) {
    const expression = `(${script})(...${JSON.stringify(inputs)})`
    const options = { expression, awaitPromise: true, returnByValue: true, userGesture: true }
    return (await this.send("Runtime.evaluate", options, this.session)).result?.result.value
  }

  async until(goal, script, ...inputs) {
    const deadline = Date.now() + patience
    while (await this.run(script, ...inputs) !== true) {
      if (Date.now() > deadline) {
        const shown = await this.run(() => document.body.innerText.replace(/\s+/g, " "))
        assert.fail(`Couldn't ${goal}. The page shows: ${shown}`)
      }
      await sleep(50)
    }
  }

  see(selector, text) {
    return this.until(`see "${text}" in ${selector}`, (selector, text) =>
      [...document.querySelectorAll(selector)].some(it => it.textContent.includes(text)),
      selector, text)
  }

  click(label) {
    return this.until(`click "${label}"`, label => {
      const controls = [...document.querySelectorAll("a, button")]
      controls.find(it => (it.ariaLabel ?? it.textContent.trim()) === label).click()
      return true
    }, label)
  }

  async type(label, text) {
    await this.until(`type in "${label}"`, label => {
      const fields = [...document.querySelectorAll("input, textarea")]
      const field = fields.find(it => (it.ariaLabel ?? it.labels[0]?.textContent.trim()) === label)
      field.focus()
      field.select()
      return document.activeElement === field
    }, label)
    await this.send("Input.insertText", { text }, this.session)
  }
}
