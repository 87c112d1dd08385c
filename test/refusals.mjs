#!/usr/bin/env node
// The page says so when the browser won't share a drawing.
import assert from "node:assert/strict"
import { until, visits } from "./visitor.mjs"

const visit = await visits()
const laptop = { width: 1280, height: 800 }

async function drawLine(tab) {
  await (await tab.pointer("mouse")).draw([[-200, 0], [200, 0]])
  assert.equal(await tab.link(), "9cfklsfk")
}

visit("a browser that refuses the clipboard leaves the link in the address bar", laptop, async tab => {
  await drawLine(tab)
  await tab.run(() => {
    const refuse = () => Promise.reject(new DOMException("Refused", "NotAllowedError"))
    Object.assign(Clipboard.prototype, { write: refuse, writeText: refuse })
  })

  await tab.click("Copy a link")
  const notice = "This browser wouldn’t copy it. The address bar has the same link."
  await until("the page says so", () => tab.shows(notice))
  assert(!(await tab.shows("Copied a link")))
  assert.equal(await tab.run(() => location.href), `${tab.browser.origin}/#9cfklsfk`)
})

visit("a browser that can't encode a canvas gets a notice for a picture", laptop, async tab => {
  await drawLine(tab)
  await tab.run(() => void (HTMLCanvasElement.prototype.toBlob = done => setTimeout(done, 0, null)))
  await tab.click("Save a picture")
  await until("the page says so", () => tab.shows("This browser couldn’t make the picture."))
})
