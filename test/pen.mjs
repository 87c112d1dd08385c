#!/usr/bin/env node
// A pen comes first.
import assert from "node:assert/strict"
import { line, until, visits } from "./visitor.mjs"

const visit = await visits()
const tablet = { width: 768, height: 1024, isPhone: true }
const level = line([-200, 0], [200, 0], 16)
const sunAtNine = [-393, -393]

async function onEmptyFloor(tab) {
  await tab.click("Clear")
  return [await tab.pointer("pen"), await tab.pointer("finger"), await tab.pointer("finger", 1)]
}

for (const order of ["rests throughout", "lifts first", "lands second"]) {
  visit(`a pen's line is kept alone, beside a finger that ${order}`, tablet, async tab => {
    const [pen, finger] = await onEmptyFloor(tab)
    if (order !== "lands second") await finger.down([250, 300])
    await pen.down(level[0])
    if (order === "lands second") await finger.down([250, 300])
    for (const place of level) await pen.move(place)
    if (order !== "lifts first") await pen.up()
    await finger.move([250, 200])
    await finger.up()
    if (order === "lifts first") await pen.up()

    assert.deepEqual([await tab.strokes(), await tab.arcs()], [[level], 4])
    await tab.click("Undo")
    assert.equal(await tab.arcs(), 0)
  })
}

visit("a pen takes the sun from a finger, and it stays at noon", tablet, async tab => {
  const [pen, finger] = await onEmptyFloor(tab)
  await finger.down([0, -556])
  await finger.move(sunAtNine)
  assert.equal(await tab.hour(), "9:00")
  await pen.draw(level)
  await until("it's noon", async () => (await tab.hour()) === "12:00")
  await finger.move([393, -393])
  assert.equal(await tab.hour(), "12:00")
  await finger.up()
  assert.deepEqual([await tab.strokes(), await tab.hour()], [[level], "12:00"])
})

// Every way to shuffle two lists together that keeps each in its own order.
function shuffles(some, others) {
  if (some.length === 0 || others.length === 0) return [[...some, ...others]]
  return [
    ...shuffles(some.slice(1), others).map(rest => [some[0], ...rest]),
    ...shuffles(some, others.slice(1)).map(rest => [others[0], ...rest]),
  ]
}

const overlaps = shuffles(
  ["pen down", "pen move", "pen up"],
  ["hand down", "hand move", "hand up"],
).filter(order => order[2] !== "pen up" && order[2] !== "hand up")

// All that a finger could change.
async function outcome(tab) {
  const story = await tab.run(() => document.querySelector(".story").textContent)
  return { strokes: await tab.strokes(), hour: await tab.hour(), story }
}

const hands = {
  "a finger on the floor": [[250, 300]],
  "a finger on the sun": [sunAtNine],
  "two fingers": [[250, 300], [300, 250]],
}

for (const [hand, landings] of Object.entries(hands)) {
  const title = `${hand} can change nothing, whenever it's down with a pen`
  visit(title, { ...tablet, isReduced: true }, async tab => {
    await tab.click("Follow one ray")
    const [pen, ...both] = await onEmptyFloor(tab)
    const fingers = both.slice(0, landings.length)
    const steps = {
      "pen down": () => pen.down([-200, 0]),
      "pen move": () => pen.move([200, 0]),
      "pen up": () => pen.up(),
      "hand down": async () => { for (const [i, it] of fingers.entries()) await it.down(landings[i]) },

      // A finger that was heeded here would follow one of the line's rays.
      "hand move": async () => { for (const it of fingers) await it.move([150, -20]) },
      "hand up": async () => { for (const it of fingers) await it.up() },
    }

    await pen.draw([[-200, 0], [200, 0]])
    const alone = await outcome(tab)
    assert.deepEqual(alone.strokes, [[[-200, 0], [200, 0]]])
    for (const order of overlaps) {
      await tab.click("Undo")
      assert.equal(await tab.arcs(), 0)
      for (const step of order) await steps[step]()
      assert.deepEqual({ order, ...(await outcome(tab)) }, { order, ...alone })
    }
  })
}

visit("a hand that touches again, or with no pen down, leaves a spark", tablet, async tab => {
  const [pen, finger] = await onEmptyFloor(tab)
  await finger.draw([[0, 300]])
  await finger.down([250, 300])

  // The pen lifts over the panel.
  await pen.draw([[0, 400], [0, 700]])
  await finger.up()
  await finger.draw([[100, 300]])
  assert.deepEqual(await tab.strokes(), [[[0, 300]], [[0, 400], [0, 494]], [[100, 300]]])
})

visit("a finger that lands beside a pen does nothing, even after Escape", tablet, async tab => {
  const [pen, finger] = await onEmptyFloor(tab)
  await pen.down([0, 0])
  await tab.send("Input.dispatchKeyEvent", { type: "keyDown", key: "Escape", code: "Escape" })
  await finger.down([250, 300])
  await pen.up()

  // A phone asks for a menu whenever a finger rests.
  const wouldOpenMenu = () => tab.run(() => {
    const asking = new PointerEvent("contextmenu", { bubbles: true, cancelable: true })
    return document.querySelector(".stage").dispatchEvent(asking)
  })

  assert(!(await wouldOpenMenu()))
  await finger.up()
  assert.deepEqual([await tab.strokes(), await wouldOpenMenu()], [[], true])
})

visit("only a pen that touches the floor takes a finger's stroke", tablet, async tab => {
  const [pen, finger] = await onEmptyFloor(tab)
  const mouse = await tab.pointer("mouse")
  await finger.down([-200, 0])
  await pen.draw([[-550, 550]])
  await pen.draw([sunAtNine])
  await mouse.draw([[0, 300]])
  await finger.move([200, 0])
  await finger.up()
  assert.deepEqual([await tab.strokes(), await tab.hour()], [[[[-200, 0], [200, 0]]], "12:00"])
})
