#!/usr/bin/env node
// Looks at the page's pixels in high contrast. A page test can't force colors.
import assert from "node:assert/strict"
import test from "node:test"
import { inTernCay } from "./support/tab.mjs"

const papers = { light: "255,255,255,255", dark: "0,0,0,255" }

function forceColors(tab, theme) {
  const features = [
    { name: "forced-colors", value: "active" },
    { name: "prefers-color-scheme", value: theme },
  ]
  return tab.send("Emulation.setEmulatedMedia", { features })
}

const middle = list => list[list.length >> 1]

for (const [theme, paper] of Object.entries(papers)) {
  async function percentInked(tab, bar) {
    const row = middle(await tab.pixelsOf(bar))
    return 100 * row.filter(color => color !== paper).length / row.length
  }

  async function isHollow(tab, star) {
    const rows = await tab.pixelsOf(star)
    return middle(middle(rows)) === paper && rows.flat().some(color => color !== paper)
  }

  test(`the bars show their levels (${theme})`, () => inTernCay(async tab => {
    await forceColors(tab, theme)
    await tab.keyDown("KeyA", "a")
    for (const hopper of [20, 40, 60]) {
      await tab.wait(1)
      assert(Math.abs(await percentInked(tab, ".hopper .bar") - hopper) < 2, `hopper at ${hopper}%`)
    }

    assert(Math.abs(await percentInked(tab, ".tide .bar") - 97) < 2, "tide at 97%")
  }))

  test(`no star looks earned at 0% (${theme})`, () => inTernCay(async tab => {
    await forceColors(tab, theme)
    await tab.keyDown("KeyA", "a")
    await tab.wait(1)
    for (const n of [1, 2]) assert(await isHollow(tab, `.goal:nth-of-type(${n})`), `gauge's ${n}`)

    await tab.click("Pause")
    await tab.click("Give up")
    for (const n of [1, 2, 3]) assert(await isHollow(tab, `.goals :nth-child(${n}) span`), `${n}`)
  }))
}

// This runs in the page. It marks the elements that show something, but have no words or children.
function markShapes(within) {
  const shapes = [...document.querySelectorAll(`${within} :empty:not(svg *, canvas)`)]
    .filter(it => it.offsetWidth > 1 && it.offsetHeight > 1)
  return shapes.map((shape, i) => {
    shape.dataset.shape = `${within}${i}`
    return [`[data-shape="${shape.dataset.shape}"]`, shape.className]
  })
}

async function isSeen(tab, selector) {
  const setOpacity = to =>
    tab.run((it, to) => document.querySelector(it).style.opacity = to, selector, to)
  const shown = await tab.pixelsOf(selector)
  await setOpacity("0")
  const hidden = await tab.pixelsOf(selector)
  await setOpacity("")
  return String(shown) !== String(hidden)
}

async function unseenShapes(tab, within) {
  await tab.until(() => document.getAnimations().every(it => it.playState === "finished"))
  const shapes = await tab.run(markShapes, within), unseen = []
  assert(shapes.length >= 3)
  for (const [selector, name] of shapes) if (!await isSeen(tab, selector)) unseen.push(name)
  return unseen
}

test("no shape vanishes from a job or its pause", () => inTernCay(async tab => {
  // This lays some of the island, so that every bar has a level.
  await tab.keyDown("KeyW", "w")
  await tab.wait(6)
  await tab.keyUp("KeyW", "w")
  await tab.pointAt(66 * 8, 72 + 34 * 8)
  await tab.wait(1)
  await tab.press("left")
  await tab.wait(2)
  await tab.letGo("left")
  await tab.wait(1)

  await forceColors(tab, "dark")
  const inJob = await unseenShapes(tab, ".game")
  await tab.click("Pause")
  assert.deepEqual([...inJob, ...await unseenShapes(tab, ".pause")], [])
}))
