// What a visitor does and sees, for the scripts. A place is [x, y], in the vault's units.
import assert from "node:assert/strict"
import { after, test } from "node:test"
import { setTimeout as sleep } from "node:timers/promises"
import { launch } from "./chromium.mjs"

// Starts a browser, and returns a function that runs a test in a new tab of it.
export async function visits(flags) {
  const browser = await launch(flags)
  after(browser.close)
  return (title, device, steps) =>
    test(title, { timeout: 240_000 }, async context => {
      const tab = await Tab.open(browser, device)
      context.after(() => tab.close())
      await steps(tab)
      assert.deepEqual(tab.errors, [])
    })
}

export async function until(what, isSo) {
  const deadline = performance.now() + 60_000
  while (!(await isSo())) {
    assert(performance.now() < deadline, `gave up waiting until ${what}`)
    await sleep(20)
  }
}

// The places of `steps` even steps from one place to another, with both ends.
export function line([x, y], [toX, toY], steps) {
  return along(t => [x + (toX - x) * t, y + (toY - y) * t], steps)
}

export function along(curve, steps) {
  return Array.from({ length: steps + 1 }, (_, i) => curve(i / steps))
}

// A source of numbers from 0 to 1, which a seed repeats.
export function chances(seed) {
  return () => (seed = (seed * 48271) % 2147483647) / 2147483647
}

// How far the furthest of some places is from the line through `path`.
export function stray(places, path) {
  const toStep = ([x, y], [ax, ay], [bx, by]) => {
    const [dx, dy] = [bx - ax, by - ay]
    const share = Math.min(Math.max(((x - ax) * dx + (y - ay) * dy) / (dx * dx + dy * dy), 0), 1)
    return Math.hypot(x - ax - dx * share, y - ay - dy * share)
  }

  const toPath = place => Math.min(...path.slice(1).map((end, i) => toStep(place, path[i], end)))
  return Math.max(...places.map(toPath))
}

class Tab {
  errors = []

  static async open(browser, { width, height, isPhone = false, isReduced = false, address }) {
    const { targetId } = await browser.send("Target.createTarget", { url: "about:blank" })
    const { sessionId } = await browser.send("Target.attachToTarget", { targetId, flatten: true })
    const tab = Object.assign(new Tab(), { browser, targetId, sessionId })
    browser.events.on(`${sessionId} Runtime.exceptionThrown`, error => tab.errors.push(error))
    browser.events.on(`${sessionId} Runtime.consoleAPICalled`, call => tab.errors.push(call.args))
    await tab.send("Runtime.enable")
    await tab.resize(width, height, isPhone)
    await tab.send("Emulation.setTouchEmulationEnabled", { enabled: isPhone, maxTouchPoints: 5 })
    await tab.send("Emulation.setEmulatedMedia", {
      features: [{ name: "prefers-reduced-motion", value: isReduced ? "reduce" : "no-preference" }],
    })

    await tab.send("Page.navigate", { url: address ?? browser.origin })
    await until("the page shows", () => tab.has(".stage"))
    await tab.frame()
    return tab
  }

  // The arcs that a fresh load of an address shows.
  async arcsAt(address) {
    const other = await Tab.open(this.browser, { width: 400, height: 400, isReduced: true, address })
    const arcs = await other.arcs()
    await other.close()
    await this.send("Page.bringToFront")
    return arcs
  }

  close() { return this.browser.send("Target.closeTarget", { targetId: this.targetId }) }

  send(method, params) { return this.browser.send(method, params, this.sessionId) }

  resize(width, height, mobile = false) {
    const screen = { width, height, mobile, deviceScaleFactor: 1 }
    return this.send("Emulation.setDeviceMetricsOverride", screen)
  }

  slowDown(rate) { return this.send("Emulation.setCPUThrottlingRate", { rate }) }

  // Runs a function in the page, where it sees only its arguments.
  async run(code, ...given) {
    const { result, exceptionDetails } = await this.send("Runtime.evaluate", {
      expression: `(${code})(...${JSON.stringify(given)})`,
      awaitPromise: true,
      returnByValue: true,
    })

    assert(!exceptionDetails, result.description)
    return result.value
  }

  // Waits until the page has drawn all that it has heard of.
  frame() {
    return this.run(() => new Promise(done => requestAnimationFrame(() => setTimeout(done))))
  }

  has(selector) { return this.run(selector => !!document.querySelector(selector), selector) }

  shows(text) { return this.run(text => document.body.textContent.includes(text), text) }

  // Works a control where it is, without scrolling to it.
  async click(label) {
    await this.run(label => {
      const named = [...document.querySelectorAll("button, label")]
      const found = named.find(element => element.textContent.trim() === label)
      const control = found.control ?? found
      control.click()
    }, label)

    await this.frame()
  }

  arcs() { return this.run(() => Number(document.querySelector(".tally dd").textContent)) }

  hour() { return this.run(() => document.querySelector(".hour strong").textContent) }

  link() { return this.run(() => location.hash.slice(1)) }

  // The places of each stroke in the address.
  async strokes() {
    const coordinate = digits => parseInt(digits, 32) - 500
    return (await this.link()).split("-").filter(Boolean).map(stroke =>
      stroke.replace("x", "").match(/..../g).map(spot => spot.match(/../g).map(coordinate)),
    )
  }

  stage() {
    return this.run(() => {
      const { x, y, width, height } = document.querySelector(".stage").getBoundingClientRect()
      return { x, y, width, height }
    })
  }

  // A "mouse", a "pen" or a "finger", which aims at the vault as it stands now.
  async pointer(kind, id = 0) { return new Pointer(this, await this.stage(), kind, id) }
}

class Pointer {
  constructor(tab, stage, kind, id) { Object.assign(this, { tab, stage, kind, id }) }

  down(place) { return this.#send("touchStart", "mousePressed", place, 1) }

  move(place) { return this.#send("touchMove", "mouseMoved", place, 1) }

  async up() {
    await this.#send("touchEnd", "mouseReleased", this.place, 0)
    await this.tab.frame()
  }

  // Presses, and moves at a hand's own pace whether or not the page keeps up. It doesn't lift.
  async sweep(places, millisecondsApart = 1000 / 60) {
    const start = performance.now(), sent = []
    for (const [i, place] of places.entries()) {
      await sleep(Math.max(start + i * millisecondsApart - performance.now(), 0))
      sent.push(i === 0 ? this.down(place) : this.move(place))
    }

    this.sent = Promise.all(sent)
  }

  async draw(places, millisecondsApart) {
    await this.sweep(places, millisecondsApart)
    await Promise.all([this.sent, this.up()])
  }

  #send(touchType, mouseType, place, buttons) {
    this.place = place
    const x = this.stage.x + (place[0] / 1170 + 0.5) * this.stage.width
    const y = this.stage.y + (place[1] / 1170 + 0.5) * this.stage.height
    return this.kind === "finger"
      ? this.tab.send("Input.dispatchTouchEvent", {
          type: touchType,
          touchPoints: [{ x, y, id: this.id }],
        })
      : this.tab.send("Input.dispatchMouseEvent", {
          type: mouseType,
          x,
          y,
          buttons,
          button: "left",
          clickCount: 1,
          pointerType: this.kind,
        })
  }
}
