#!/usr/bin/env node
// Nothing that the page itself does moves or resizes the vault during a stroke.
import assert from "node:assert/strict"
import { line, stray, visits } from "./visitor.mjs"

const visit = await visits()

const scrollToEnd = tab => tab.run(() => scrollTo(0, document.documentElement.scrollHeight))

async function expectLineKept(tab, kind, path) {
  const pointer = await tab.pointer(kind)
  await pointer.down(path[0])
  for (const place of path) {
    await pointer.move(place)
    assert.deepEqual(await tab.stage(), pointer.stage)
  }

  await pointer.up()
  const [stroke, ...others] = await tab.strokes()
  assert(stray(stroke, path) <= 2 && stray(path, stroke) <= 2)
  assert.deepEqual([await tab.arcs(), others], [4, []])
}

for (const [width, height] of [[412, 915], [390, 800], [768, 1024]]) {
  const title = `a line over the swan is kept at the end of the page, at ${width} by ${height}`
  visit(title, { width, height, isPhone: true }, async tab => {
    await scrollToEnd(tab)
    await tab.click("Follow one ray")
    await expectLineKept(tab, "finger", line([-200, 200], [200, 200], 20))
  })
}

const shortWindow = { width: 1366, height: 700 }
visit("a line over the swan is kept in a window that has a scroll bar", shortWindow, async tab => {
  await tab.click("Follow one ray")
  assert(await tab.run(() => document.documentElement.clientWidth < innerWidth))
  await expectLineKept(tab, "mouse", line([0, -200], [0, 200], 20))
})

// This works each control in turn, as the keyboard or another finger might, and opens some links.
// So the panel says all that it can: the ray's story, the sun's hour, a marked arc and a notice.
async function changeEverything(tab, afterEach) {
  const labels = await tab.run(() =>
    [...document.querySelectorAll(".panel button, .panel label")].map(it => it.textContent.trim()),
  )

  for (const label of [...labels, "Follow one ray", "Clear"]) {
    // The sun's button renames itself, and nothing here should download a file.
    if (label !== "Save a picture" && (await tab.shows(label))) await tab.click(label)
    await afterEach(label)
  }

  for (const link of ["e20cfk08h60c", "damaged", "fkfk"]) {
    await tab.run(link => void (location.hash = link), link)
    await tab.frame()
    await afterEach(link)
  }
}

const screens = [
  { width: 340, height: 700, isPhone: true },
  { width: 800, height: 390, isPhone: true },
  { width: 1180, height: 700, isPhone: true },
  { width: 700, height: 1400 },
  { width: 1366, height: 700 },
  { width: 1366, height: 740 },
]

for (const screen of screens) {
  const title = `the vault stays put at ${screen.width} by ${screen.height}, whatever the page shows`
  visit(title, { ...screen, isReduced: true }, async tab => {
    // These places are on the left, where no notice covers them.
    for (const [holding, place] of [["a stroke", [-200, 400]], ["the sun", [-556, 0]]]) {
      for (const isFollowing of [false, true]) {
        await tab.click("Fish")
        if (isFollowing !== (await tab.has(".story"))) await tab.click("Follow one ray")

        // As far down the page as leaves the place in view.
        await tab.run(y => {
          const { top, height } = document.querySelector(".stage").getBoundingClientRect()
          scrollBy(0, top + (y / 1170 + 0.5) * height - 10)
        }, place[1])

        const pointer = await tab.pointer(screen.isPhone ? "finger" : "mouse")
        await pointer.down(place)
        await tab.frame()
        assert.equal(await tab.has("[style*=grabbing]"), holding === "the sun")
        await changeEverything(tab, async change => {
          assert.deepEqual([holding, change, await tab.stage()], [holding, change, pointer.stage])
        })

        await pointer.up()
        if (holding === "a stroke") assert.deepEqual((await tab.strokes()).at(-1), [place])
      }
    }
  })
}
