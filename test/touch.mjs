#!/usr/bin/env node
// Taps in ways that a page test can't: straight after a flick, and with two fingers at once.
import assert from "node:assert/strict"
import test from "node:test"
import { inTernCay, onTitle } from "./support/tab.mjs"

const phone = { hasTouchScreen: true }

async function tap(tab, ...selectors) {
  await tab.touch("touchStart", ...await Promise.all(selectors.map(it => tab.middleOf(it))))
  await tab.touch("touchEnd")
  await tab.wait(0.2)
}

// The finger is still moving as it lifts.
async function flick(tab, selector) {
  const [x, y] = await tab.middleOf(selector)
  await tab.touch("touchStart", [x, y])
  for (let step = 1; step <= 6; step++) await tab.touch("touchMove", [x + 40 * step, y])
  await tab.touch("touchEnd")
}

function switchedOn(tab) {
  return tab.run(() =>
    [...document.querySelectorAll("[aria-pressed=true]")].map(it => it.ariaLabel ?? it.textContent))
}

for (const surface of [".sea", ".stick"]) {
  test(`a tap acts straight after a flick on ${surface}`, () => inTernCay(async tab => {
    await flick(tab, surface)
    await tap(tab, "[aria-label=Sound]")
    assert.deepEqual(await switchedOn(tab), ["Pump"])
  }, phone))
}

test("a tap acts straight after a quick stroke on the board", () => onTitle(async tab => {
  await tab.click("Draw a job")
  await flick(tab, ".map")
  await tap(tab, ".tools :nth-child(2)")
  assert.deepEqual(await switchedOn(tab), ["Erase"])
}, phone))

test("two taps that land and lift together each act once", () => inTernCay(async tab => {
  await tap(tab, ".machine", "[aria-label=Sound]")
  assert.deepEqual(await switchedOn(tab), [])
}, phone))
