// Serves the built site, and drives Chromium through DevTools' protocol. That reaches what a page
// test can't: a pen, a slow processor, a scroll bar, and a restart of the graphics.
import { spawn } from "node:child_process"
import { EventEmitter, once } from "node:events"
import { mkdtemp, readFile, rm } from "node:fs/promises"
import { createServer } from "node:http"
import { tmpdir } from "node:os"
import { extname, join } from "node:path"

const types = { ".html": "text/html", ".js": "text/javascript", ".svg": "image/svg+xml" }

async function serve(folder) {
  const server = createServer(async (request, response) => {
    const { pathname } = new URL(request.url, "http://127.0.0.1")
    const file = join(folder, pathname === "/" ? "index.html" : pathname)
    const body = await readFile(file).catch(() => null)
    response.writeHead(body ? 200 : 404, { "content-type": types[extname(file)] ?? "text/plain" })
    response.end(body)
  })

  await once(server.listen(0, "127.0.0.1"), "listening")
  return server
}

// `send` gives a command's result, and `events` has what the browser says unasked.
export async function launch(flags = []) {
  const server = await serve(process.env.SITE)
  const profile = await mkdtemp(join(tmpdir(), "sunlight-"))
  const child = spawn(
    process.env.CHROME_PATH || process.env.CHROME || "chromium",
    [
      "--headless",
      "--remote-debugging-pipe",
      `--user-data-dir=${profile}`,
      ...(process.env.STET_NO_BROWSER_SANDBOX ? ["--no-sandbox"] : []),
      ...flags,
    ],
    { stdio: ["ignore", "ignore", "ignore", "pipe", "pipe"] },
  )

  const events = new EventEmitter().setMaxListeners(0)
  const waiting = new Map()
  let lastId = 0, unread = ""
  child.stdio[4].setEncoding("utf8").on("data", chunk => {
    const messages = (unread + chunk).split("\0")
    unread = messages.pop()
    for (const { id, result, error, method, params, sessionId } of messages.map(JSON.parse)) {
      if (method) events.emit(`${sessionId} ${method}`, params)
      else if (error) waiting.get(id).reject(new Error(error.message))
      else waiting.get(id).resolve(result)
      waiting.delete(id)
    }
  })

  function send(method, params = {}, sessionId = undefined) {
    const id = ++lastId
    child.stdio[3].write(JSON.stringify({ id, method, params, sessionId }) + "\0")
    return new Promise((resolve, reject) => waiting.set(id, { resolve, reject }))
  }

  async function close() {
    send("Browser.close")
    await once(child, "exit")
    server.close()
    await rm(profile, { recursive: true, force: true, maxRetries: 10 })
  }

  return { origin: `http://127.0.0.1:${server.address().port}`, send, events, close }
}
