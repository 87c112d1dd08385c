#!/usr/bin/env node
// An address shows the same drawing however it's reached.
import assert from "node:assert/strict"
import { once } from "node:events"
import { chances, until, visits } from "./visitor.mjs"

const visit = await visits()
const laptop = { width: 1280, height: 800, isReduced: true }

// What the page should show, and what Undo and Redo should bring back. Every drawing here is some
// sparks in the middle, with the swan or without, so its number of arcs says which it is.
class Model {
  arcs = 29
  isOpening = true
  past = []
  future = []

  show(arcs) {
    if (arcs !== this.arcs) [this.past, this.future] = [[...this.past, this.arcs], []]
    this.arcs = arcs
    this.isOpening = false
  }

  tap() {
    if (this.isOpening) this.show(0)
    this.show(this.arcs + 1)
  }

  step(from, to) {
    if (from.length === 0) return
    to.push(this.arcs)
    this.arcs = from.pop()
    this.isOpening = false
  }

  arrive(address, freshArcs) {
    const isUntouched = this.isOpening && this.past.length + this.future.length === 0
    this.show(freshArcs)
    if (isUntouched) this.past = []
    this.isOpening = new URL(address).hash === ""
  }
}

const freshArcs = new Map()

async function arcsAt(tab, address) {
  if (!freshArcs.has(address)) freshArcs.set(address, await tab.arcsAt(address))
  return freshArcs.get(address)
}

async function walk(tab, names) {
  const model = new Model(), mouse = await tab.pointer("mouse")

  async function arrive(address, go) {
    const arrived = once(tab.browser.events, `${tab.sessionId} Page.navigatedWithinDocument`)
    await Promise.all([go(), arrived])
    await tab.frame()
    model.arrive(address, await arcsAt(tab, address))
  }

  function paste(fragment) {
    const address = `${tab.browser.origin}/${fragment}`
    return arrive(address, () => tab.run(address => location.assign(address), address))
  }

  // The history's first entry is the blank tab.
  async function travel(by) {
    const { currentIndex, entries } = await tab.send("Page.getNavigationHistory")
    const entry = currentIndex + by > 0 && entries[currentIndex + by]
    if (entry) await arrive(entry.url, () => tab.run(by => history.go(by), by))
  }

  const steps = {
    tap: async () => (await mouse.draw([[0, 0]]), model.tap()),
    clear: async () => (await tab.click("Clear"), model.show(0)),
    undo: async () => (await tab.click("Undo"), model.step(model.past, model.future)),
    redo: async () => (await tab.click("Redo"), model.step(model.future, model.past)),
    swan: () => paste("#"),
    spark: () => paste("#fkfk"),
    back: () => travel(-1),
    forward: () => travel(1),
  }

  await tab.send("Page.enable")
  for (const [i, name] of names.entries()) {
    await steps[name]()
    const story = names.slice(0, i + 1).join(" ")
    assert.equal(await tab.arcs(), model.arcs, story)

    // No address stands for an empty floor.
    const address = await tab.run(() => location.href)
    assert.equal(await arcsAt(tab, address), model.arcs || 29, `the address, after ${story}`)
  }
}

const walks = {
  "the swan's link is pasted over the same address": "clear swan clear swan tap clear swan",
  "Undo goes back through links to the swan": "tap swan spark undo undo redo back back undo",
  "Redo outlasts a link to the swan": "tap undo undo swan redo redo",
}

for (const [title, names] of Object.entries(walks)) {
  visit(title, laptop, tab => walk(tab, names.split(" ")))
}

for (const seed of [101, 20202, 3030303]) {
  const chance = chances(seed), names = "tap clear undo redo swan spark back back forward".split(" ")
  const drawn = Array.from({ length: 40 }, () => names[Math.floor(chance() * names.length)])
  visit(`any mix of drawing, links, Back and Forward (seed ${seed})`, laptop, tab => walk(tab, drawn))
}

visit("Back from another page shows the swan, though the floor was left empty", laptop, async tab => {
  await tab.click("Clear")
  await tab.send("Page.navigate", { url: `${tab.browser.origin}/icon.svg` })
  await until("the page has gone", async () => !(await tab.has(".stage")))
  await tab.run(() => void setTimeout(() => history.back()))
  await until("the page is back", () => tab.has(".stage").catch(() => false))
  await tab.frame()
  assert.equal(await tab.arcs(), 29)
})
