#!/usr/bin/env node
// The stroke that's kept is the path that the hand took, however slow the device is.
import assert from "node:assert/strict"
import { along, chances, line, stray, visits } from "./visitor.mjs"

const visit = await visits()
const phone = { width: 390, height: 800, isPhone: true }

const loops = along(t => {
  const angle = 10 * Math.PI * t
  return [-250 + 500 * t + 60 * Math.sin(angle), 80 * Math.cos(angle)]
}, 120)

for (const [kind, isReduced] of [["Glow", false], ["Crisp", false], ["Glow", true]]) {
  const title = `five loops in ${kind}${isReduced ? ", with reduced motion," : ""} stay round`
  visit(`${title} on a slow phone`, { ...phone, isReduced }, async tab => {
    await tab.click(kind)
    const links = new Set()
    for (const rate of [1, 4, 6]) {
      await tab.click("Clear")
      await tab.slowDown(rate)
      await (await tab.pointer("finger")).draw(loops)
      await tab.slowDown(1)
      const strokes = await tab.strokes()
      assert.deepEqual(strokes.map(stroke => stroke.length), [121], `slowed ${rate} times`)
      assert(stray(loops, strokes[0]) <= 1)
      assert.equal(await tab.arcs(), 51)
      links.add(await tab.link())
    }

    assert.equal(links.size, 1)
  })
}

visit("a line still shines as it's drawn on a slow phone", phone, async tab => {
  await tab.slowDown(6)
  const finger = await tab.pointer("finger")
  await finger.sweep(line([-300, 0], [300, 0], 40))
  await finger.sent
  await tab.frame()
  const reds = await tab.run(places => {
    // This canvas has a pixel for every 2 units.
    const context = document.querySelector("#trail").getContext("2d")
    return places.map(([x]) => {
      const { data } = context.getImageData(250 + x / 2, 247, 1, 7)
      return Math.max(...data.filter((_, i) => i % 4 === 0))
    })
  }, line([-250, 0], [250, 0], 10))

  assert(reds.every(red => red > 220), `${reds}`)
})

// A path of whole units, whose steps are all long enough to be kept. A seed gives the same one.
function wandering(seed) {
  const chance = chances(seed), places = [[0, 0]]
  while (places.length < 40) {
    const [x, y] = places.at(-1), angle = chance() * 2 * Math.PI, step = 8 + 25 * chance()
    const next = [x + step * Math.cos(angle), y + step * Math.sin(angle)].map(n => Math.round(n) + 0)
    if (Math.hypot(...next) < 400) places.push(next)
  }

  return places
}

const devices = { mouse: { width: 1280, height: 800 }, pen: phone, finger: phone }
for (const [kind, device] of Object.entries(devices)) {
  visit(`a ${kind}'s stroke is its whole path, however long the page stalls`, device, async tab => {
    for (const [i, stall] of [0, 30, 100, 400].entries()) {
      await tab.click("Clear")
      const path = wandering(1000 * (i + 1) + kind.length), pointer = await tab.pointer(kind)
      const stalling = tab.run(milliseconds => {
        for (const end = performance.now() + milliseconds; performance.now() < end; );
      }, stall)

      await Promise.all([stalling, pointer.draw(path, 4)])
      assert.deepEqual(await tab.strokes(), [path], `stalled for ${stall} ms`)
    }
  })
}

const terseBrowsers = {
  "can't list the moves that it merged": () => delete PointerEvent.prototype.getCoalescedEvents,
  "lists none of them": () => void (PointerEvent.prototype.getCoalescedEvents = () => []),
}

for (const [fault, imitate] of Object.entries(terseBrowsers)) {
  visit(`drawing still works in a browser that ${fault}`, phone, async tab => {
    await tab.run(imitate)
    const path = line([-200, 0], [200, 0], 20)
    await (await tab.pointer("finger")).draw(path)
    const [stroke] = await tab.strokes()
    assert.deepEqual([stroke[0], stroke.at(-1), stray(stroke, path)], [path[0], path.at(-1), 0])
    assert.equal(await tab.arcs(), 4)
  })
}
