#!/usr/bin/env node
// Nothing that the page itself does moves or resizes the vault during a stroke.
import assert from "node:assert/strict"
import { line, stray, visits } from "./visitor.mjs"

const visit = await visits()

const scrollToEnd = tab => tab.run(() => scrollTo(0, document.documentElement.scrollHeight))

async function expectLineKept(tab, kind, path) {
  const pointer = await tab.pointer(kind)
  await pointer.down(path[0])
  for (const place of path) {
    await pointer.move(place)
    assert.deepEqual(await tab.stage(), pointer.stage)
  }

  await pointer.up()
  const [stroke, ...others] = await tab.strokes()
  assert(stray(stroke, path) <= 2 && stray(path, stroke) <= 2)
  assert.deepEqual([await tab.arcs(), others], [4, []])
}

for (const [width, height] of [[412, 915], [390, 800], [768, 1024]]) {
  const title = `a line over the swan is kept at the end of the page, at ${width} by ${height}`
  visit(title, { width, height, isPhone: true }, async tab => {
    await scrollToEnd(tab)
    await tab.click("Follow one ray")
    await expectLineKept(tab, "finger", line([-200, 200], [200, 200], 20))
  })
}

visit("so is one in a window that has a scroll bar", { width: 1366, height: 700 }, async tab => {
  await tab.click("Follow one ray")
  assert(await tab.run(() => document.documentElement.clientWidth < innerWidth))
  await expectLineKept(tab, "mouse", line([0, -200], [0, 200], 20))
})
