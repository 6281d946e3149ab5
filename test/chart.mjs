#!/usr/bin/env node
// Reads the words that are painted on the chart. A page test can only read its colors.
import assert from "node:assert/strict"
import test from "node:test"
import { inTernCay, onTitle } from "./support/tab.mjs"

// This runs in the page.
function recordPaintedText() {
  const pen = CanvasRenderingContext2D.prototype, fillText = pen.fillText
  window.painted = []
  pen.fillText = function (text, ...place) {
    painted.push(text)
    fillText.call(this, text, ...place)
  }
}

// Of this heap's 16 cells, 12 are inside the outline.
test("the caption counts land that's neither fill nor spill", () => inTernCay(async tab => {
  await tab.keyDown("KeyW", "w")
  await tab.wait(6)
  await tab.keyUp("KeyW", "w")

  // A cell is 8 pixels across, and the sea begins below 72 pixels of gauges.
  await tab.pointAt(60 * 8, 72 + 33 * 8)
  await tab.wait(1)
  await tab.press("left")
  await tab.wait(3)
  await tab.letGo("left")
  await tab.wait(3)

  await tab.run(recordPaintedText)
  await tab.click("Pause")
  await tab.click("Give up")
  const caption = await tab.until(() => painted.findLast(text => text.includes("new land")))
  const totals = await tab.text(".totals")
  assert.match(totals, /^Outline filled4%Spilled outside0%/)
  assert.match(caption, /^0\.16 ha of new land/)
}))

test("a drawn job's chart is titled with its name", () => onTitle(async tab => {
  await tab.drawLongBar()
  await tab.run(() => document.querySelector("input").focus())
  await tab.send("Input.insertText", { text: "Long Bar" })
  await tab.click("Play")
  await tab.keyDown("KeyW", "w")
  await tab.wait(1)

  await tab.run(recordPaintedText)
  await tab.click("Pause")
  await tab.click("Give up")
  await tab.until(() => painted.includes("Long Bar"))
}))
