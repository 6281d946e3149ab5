#!/usr/bin/env node
// Works several buttons of the mouse at once. A page test can only hold the left one.
import assert from "node:assert/strict"
import test from "node:test"
import { inTernCay } from "./support/tab.mjs"

// Whether any sand is laid in the next frame. That's kept short, or a long session would drive the
// boat onto rock, where it has nothing to spray.
async function isSpraying(tab) {
  const laid = async () => (await tab.text(".hopper small")).split("dug")[1]
  const before = await laid()
  await tab.frameAfter(20)
  return await laid() !== before
}

test("the spray goes by the left button, while the right is down too", () => inTernCay(async tab => {
  await tab.pointAt(500, 300)
  for (const [step, button, shouldSpray] of [
    ["press", "left", true],
    ["press", "right", true],
    ["letGo", "left", false],
    ["press", "left", true],
    ["letGo", "right", true],
    ["letGo", "left", false],
    ["press", "right", false],
    ["letGo", "right", false],
  ]) {
    await tab[step](button)
    assert.equal(await isSpraying(tab), shouldSpray, `the spray, after ${step} ${button}`)
  }
}))

const places = { sea: [500, 300], stick: [130, 568], gauges: [300, 30], beyond: [1100, 300] }

function isKnobPushed(tab) {
  return tab.run(() => {
    const { left, top } = document.querySelector(".knob").style
    return left !== "50%" || top !== "50%"
  })
}

// Returns a function that picks from a list, in an order that the seed repeats.
function picker(seed) {
  return choices => choices[(seed = seed * 48271 % 2147483647) % choices.length]
}

async function expectMouseObeyed(tab, pick) {
  const steps = ["left", "left", "left", "right", "right", "middle", "sea", ...Object.keys(places)]
  const taken = []
  let place = "sea", leftPressedOn = null
  await tab.pointAt(...places.sea)
  while (taken.length < 400) {
    const step = pick(steps)
    if (step in places) {
      place = step
      await tab.pointAt(...places[step])
    } else if (tab.isDown(step)) {
      await tab.letGo(step)
    } else if (place !== "beyond") {
      await tab.press(step)
    }

    if (step === "left") leftPressedOn = tab.isDown("left") ? place : null
    taken.push(step in places ? `to ${step}` : `${step} ${tab.isDown(step) ? "down" : "up"}`)
    const after = `after ${taken.slice(-8).join(", ")}`
    assert.equal(await isSpraying(tab), leftPressedOn === "sea", `the spray, ${after}`)
    assert.equal(await isKnobPushed(tab), leftPressedOn === "stick", `the stick, ${after}`)
  }
}

// A laptop with a touch screen has both a mouse and the stick.
for (const seed of [1, 2, 3]) {
  test(`the left button holds what it was pressed on, and only until it's let go (${seed})`, () =>
    inTernCay(tab => expectMouseObeyed(tab, picker(seed)), { hasTouchScreen: true }))
}

test("Space holds the spray, whatever the mouse does", () => inTernCay(async tab => {
  await tab.pointAt(...places.sea)
  await tab.keyDown("Space", " ")
  for (const button of ["left", "right", "left", "right"]) {
    await (tab.isDown(button) ? tab.letGo(button) : tab.press(button))
    assert(await isSpraying(tab))
  }

  await tab.keyUp("Space", " ")
  assert(!await isSpraying(tab))
}))

for (const surface of ["sea", "stick"]) {
  test(`a button that comes up during a pause has let go of the ${surface}`, () =>
    inTernCay(async tab => {
      const isHeld = async () => await isSpraying(tab) || await isKnobPushed(tab)
      const [x, y] = places[surface]
      await tab.pointAt(x, y)
      await tab.press("left")
      assert(await isHeld())

      await tab.click("Pause")
      await tab.pointAt(x, y + 1)
      await tab.letGo("left")
      await tab.click("Resume")
      assert(!await isHeld())
      await tab.pointAt(x, y)
      assert(!await isHeld())
      await tab.press("left")
      assert(await isHeld())
    }, { hasTouchScreen: true }))
}
