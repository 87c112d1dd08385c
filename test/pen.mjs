#!/usr/bin/env node
// A pen comes first.
import assert from "node:assert/strict"
import { line, until, visits } from "./visitor.mjs"

const visit = await visits()
const tablet = { width: 768, height: 1024, isPhone: true }
const level = line([-200, 0], [200, 0], 16)
const sunAtNine = [-393, -393]

async function onEmptyFloor(tab) {
  await tab.click("Clear")
  return [await tab.pointer("pen"), await tab.pointer("finger"), await tab.pointer("finger", 1)]
}

for (const order of ["rests throughout", "lifts first", "lands second"]) {
  visit(`a pen's line is kept alone, beside a finger that ${order}`, tablet, async tab => {
    const [pen, finger] = await onEmptyFloor(tab)
    if (order !== "lands second") await finger.down([250, 300])
    await pen.down(level[0])
    if (order === "lands second") await finger.down([250, 300])
    for (const place of level) await pen.move(place)
    if (order !== "lifts first") await pen.up()
    await finger.move([250, 200])
    await finger.up()
    if (order === "lifts first") await pen.up()

    assert.deepEqual([await tab.strokes(), await tab.arcs()], [[level], 4])
    await tab.click("Undo")
    assert.equal(await tab.arcs(), 0)
  })
}

visit("a pen takes the sun from a finger, and it stays at noon", tablet, async tab => {
  const [pen, finger] = await onEmptyFloor(tab)
  await finger.down([0, -556])
  await finger.move(sunAtNine)
  assert.equal(await tab.hour(), "9:00")
  await pen.draw(level)
  await until("it's noon", async () => (await tab.hour()) === "12:00")
  await finger.move([393, -393])
  assert.equal(await tab.hour(), "12:00")
  await finger.up()
  assert.deepEqual([await tab.strokes(), await tab.hour()], [[level], "12:00"])
})
