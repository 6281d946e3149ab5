#!/usr/bin/env node
// Works several buttons of the mouse at once. A page test can only hold the left one.
import assert from "node:assert/strict"
import test from "node:test"
import { inTernCay } from "./support/tab.mjs"

// Whether any sand is laid in the next frame.
async function isSpraying(tab) {
  const laid = async () => (await tab.text(".hopper small")).split("dug")[1]
  const before = await laid()
  await tab.wait(0.2)
  return await laid() !== before
}

test("the spray goes by the left button, while the right is down too", () => inTernCay(async tab => {
  await tab.pointAt(500, 300)
  for (const [step, button, shouldSpray] of [
    ["press", "left", true],
    ["press", "right", true],
    ["letGo", "left", false],
    ["press", "left", true],
    ["letGo", "right", true],
    ["letGo", "left", false],
    ["press", "right", false],
    ["letGo", "right", false],
  ]) {
    await tab[step](button)
    assert.equal(await isSpraying(tab), shouldSpray, `the spray, after ${step} ${button}`)
  }
}))
