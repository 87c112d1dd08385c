#!/usr/bin/env node
// Once all is still, the stage shows the current drawing in its vault.
import assert from "node:assert/strict"
import { setTimeout as sleep } from "node:timers/promises"
import { until, visits } from "./visitor.mjs"

// These put the canvases on a GPU that's drawn in software.
const visit = await visits([
  "--use-gl=angle",
  "--use-angle=swiftshader",
  "--enable-unsafe-swiftshader",
  "--enable-gpu-rasterization",
  "--ignore-gpu-blocklist",
])

const laptop = { width: 1000, height: 600, isReduced: true }
const laptopWithMotion = { ...laptop, isReduced: false }

// Reading a canvas's pixels could move it off the GPU, so this asks for a picture of the screen.
async function picture(tab) {
  const clip = { ...(await tab.stage()), scale: 1 }
  return (await tab.send("Page.captureScreenshot", { clip })).data
}

// The light's canvas is this wide once its draft has been replaced.
function isSharp(tab) { return tab.run(() => document.querySelector("#light").width === 900) }

async function stillPicture(tab) {
  await tab.frame()
  await until("the light is sharp", () => isSharp(tab))
  await tab.frame()
  return picture(tab)
}

function addressAndButtons(tab) {
  return tab.run(() => [location.href, [...document.querySelectorAll("button")].map(it => it.disabled)])
}

visit("Hello comes back by itself when the graphics restart", laptop, async tab => {
  await tab.click("Hello")
  const [before, state] = [await stillPicture(tab), await addressAndButtons(tab)]
  await tab.run(() => {
    window.givenBack = new Set()
    addEventListener("contextrestored", event => givenBack.add(event.target.id), true)
  })

  await tab.browser.send("Browser.crashGpuProcess")
  await until("the canvases are given back", () => tab.run(() => givenBack.has("stones")))
  await sleep(5000)
  assert((await picture(tab)) === before, "the stage isn't as it was")
  assert.deepEqual([await tab.arcs(), await addressAndButtons(tab)], [24, state])
  await tab.click("Undo")
  assert.equal(await tab.arcs(), 29)
})

// This finds the canvases on the stage, so one that's added later is held to the rule too.
visit("each canvas comes back, even if it's the only one lost", laptopWithMotion, async tab => {
  await tab.click("Hello")
  await tab.click("Follow one ray")
  const mouse = await tab.pointer("mouse")
  await mouse.down([-200, 300])
  await mouse.move([200, 300])
  const before = await stillPicture(tab)
  const canvases = await tab.run(() => [...document.querySelectorAll(".stage canvas")].map(it => it.id))
  assert(canvases.includes("trail"))

  for (const id of canvases) {
    await tab.run(id => document.getElementById(id).getContext("2d").reset(), id)
    assert((await picture(tab)) !== before, `${id} had nothing to lose`)
    await tab.run(id => document.getElementById(id).dispatchEvent(new Event("contextrestored")), id)
    assert((await stillPicture(tab)) === before, `${id} isn't as it was`)
  }

  await mouse.up()
  assert.deepEqual((await tab.strokes()).at(-1), [[-200, 300], [200, 300]])
})
