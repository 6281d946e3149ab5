#!/usr/bin/env node
// Writes the widest figures into the gauges, and measures their text at every width of window.
// A page test would have to play its way to each figure, and can only measure elements.
import assert from "node:assert/strict"
import test from "node:test"
import { inTernCay } from "./support/tab.mjs"

// The longest tide is 300 s, and the pump digs 1,800 m³ a second. The whole sea is 6,144% of the
// smallest outline. The deepest rock is 8.69 m below low water, and no heap could be 20 m high.
const widest = {
  ".island .name": "W".repeat(30),
  ".island b": "100%",
  ".island small": "6144% spilled outside",
  ".hopper b": "9,000 m³",
  ".hopper small": "540,000 dug, 540,000 laid",
}
const afloat = { ...widest, ".keel span": "Under keel", ".keel b": "9.09 m" }
const aground = { ...widest, ".keel span": "Aground", ".keel b": "−20.00 m" }

// This runs in the page. It puts the figures back as they were, and returns what went wrong.
function faultsWith(figures) {
  const all = selector => [...document.querySelectorAll(selector)]
  const seaTop = () => all(".sea")[0].getBoundingClientRect().top
  const write = texts => Object.entries(texts).map(([selector, text]) => {
    const [element] = all(selector), before = element.textContent
    element.textContent = text
    return [selector, before]
  })

  const faults = [], topBefore = seaTop(), before = Object.fromEntries(write(figures))
  if (seaTop() !== topBefore) faults.push("the sea jumps")

  // A long name is cut short on purpose.
  for (const words of all(".gauge :is(p > :not(.name), small)")) {
    const range = new Range(), gauge = words.closest(".gauge").getBoundingClientRect()
    range.selectNodeContents(words)
    const { left, right, bottom } = range.getBoundingClientRect()
    if (left < gauge.left || right > gauge.right || bottom > gauge.bottom + 1) {
      faults.push(`"${words.textContent}" leaves its gauge`)
    }
  }

  const boxes = all(".gauge, .switches").map(it => it.getBoundingClientRect())
  const gap = (a, b) => Math.max(b.left - a.right, a.left - b.right, b.top - a.bottom)
  if (boxes.some((a, i) => boxes.slice(i + 1).some(b => gap(a, b) < 8))) faults.push("a tight gap")
  if (boxes.some(box => box.right > innerWidth)) faults.push("it leaves the window")
  write(before)
  return faults
}

for (const hasTouchScreen of [true, false]) {
  test(`the gauges hold any figures, at any width (touch: ${hasTouchScreen})`, () =>
    inTernCay(async tab => {
      const widthsByFault = {}
      for (let width = 320; width <= 1300; width++) {
        await tab.resize(width, 500)
        for (const figures of [afloat, aground]) {
          for (const fault of await tab.run(faultsWith, figures)) {
            (widthsByFault[fault] ??= []).push(width)
          }
        }
      }

      const faults = Object.entries(widthsByFault)
        .map(([fault, widths]) => `${fault}, at some widths from ${widths[0]} to ${widths.at(-1)}`)
      assert.deepEqual(faults, [])
    }, { hasTouchScreen }))
}
