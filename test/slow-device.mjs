#!/usr/bin/env node
// The stroke that's kept is the path that the hand took, however slow the device is.
import assert from "node:assert/strict"
import { along, stray, visits } from "./visitor.mjs"

const visit = await visits()
const phone = { width: 390, height: 800, isPhone: true }

const loops = along(t => {
  const angle = 10 * Math.PI * t
  return [-250 + 500 * t + 60 * Math.sin(angle), 80 * Math.cos(angle)]
}, 120)

for (const [kind, isReduced] of [["Glow", false], ["Crisp", false], ["Glow", true]]) {
  const title = `five loops in ${kind}${isReduced ? ", with reduced motion," : ""} stay round`
  visit(`${title} on a slow phone`, { ...phone, isReduced }, async tab => {
    await tab.click(kind)
    const links = new Set()
    for (const rate of [1, 4, 6]) {
      await tab.click("Clear")
      await tab.slowDown(rate)
      await (await tab.pointer("finger")).draw(loops)
      await tab.slowDown(1)
      const strokes = await tab.strokes()
      assert.deepEqual(strokes.map(stroke => stroke.length), [121], `slowed ${rate} times`)
      assert(stray(loops, strokes[0]) <= 1)
      assert.equal(await tab.arcs(), 51)
      links.add(await tab.link())
    }

    assert.equal(links.size, 1)
  })
}
