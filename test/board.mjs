#!/usr/bin/env node
// Tries the board in ways that a page test can't: several moves in a frame, two buttons at once,
// no clipboard, and the largest job in the built site.
import assert from "node:assert/strict"
import test from "node:test"
import { crc32 } from "node:zlib"
import { onTitle } from "./support/tab.mjs"

const area = tab => tab.text(".measures dd")

test("a stroke keeps the corners that it turns between two frames", () => onTitle(async tab => {
  await tab.click("Draw a job")
  await tab.pointOnBoard(700, 260)
  await tab.press("left")
  const corners = [[900, 260], [900, 460], [700, 460], [700, 260]]
  const pixels = await Promise.all(corners.map(corner => tab.pixelOnBoard(...corner)))
  await tab.run(pixels => {
    const move = ([clientX, clientY], more) => new PointerEvent("pointermove", {
      pointerId: 1, button: -1, buttons: 1, clientX, clientY, ...more,
    })
    const coalescedEvents = pixels.map(pixel => move(pixel))
    document.querySelector(".map").dispatchEvent(move(pixels.at(-1), { coalescedEvents }))
  }, pixels)
  await tab.letGo("left")
  assert.equal(await area(tab), "4.76 ha")
}))

// The mouse is pressed at Long Bar's western end, and this is the next that the page hears of it.
for (const [title, type, button, expected] of [
  ["a stroke runs on to where the button comes up", "pointerup", 0, "2.72 ha"],
  ["a button that came up unheard has ended its stroke", "pointermove", -1, "0.32 ha"],
]) {
  test(title, () => onTitle(async tab => {
    await tab.click("Draw a job")
    await tab.pointOnBoard(600, 360)
    await tab.press("left")
    await tab.run((type, button, [clientX, clientY]) => {
      const event = new PointerEvent(type, { pointerId: 1, button, buttons: 0, clientX, clientY })
      document.querySelector(".map").dispatchEvent(event)
    }, type, button, await tab.pixelOnBoard(1000, 360))
    await tab.pointOnBoard(1000, 500)
    assert.equal(await area(tab), expected)
  }))
}

test("the brush goes by the left button, while the right is down too", () => onTitle(async tab => {
  await tab.click("Draw a job")
  await tab.pointOnBoard(600, 200)
  await tab.press("right")
  await tab.pointOnBoard(600, 360)
  await tab.press("left")
  await tab.pointOnBoard(800, 360)
  await tab.letGo("right")
  await tab.press("right")
  await tab.pointOnBoard(1000, 360)
  await tab.letGo("left")
  await tab.pointOnBoard(1000, 500)
  await tab.letGo("right")
  assert.equal(await area(tab), "2.72 ha")
}))

test("a link that the browser won't copy is shown instead", () => onTitle(async tab => {
  await tab.drawLongBar()
  await tab.run(() => { navigator.clipboard.writeText = () => Promise.reject(new Error("no")) })
  await tab.click("Copy link")
  const link = await tab.until(() => document.querySelector("dialog input")?.value)
  await tab.click("Done")
  await tab.click("Clear")
  assert.equal(await area(tab), "0.00 ha")
  await tab.run(link => { location.href = link }, link)
  await tab.until(() => document.querySelector(".measures dd").textContent === "2.72 ha")
}))

// This has 800 cells, none of which touch, and a name of 30 characters that take four bytes each.
function largestLink() {
  const bits = Buffer.alloc(475)
  for (let i = 0; i < 800; i++) {
    const slot = Math.floor(i / 37) * 2 * 73 + i % 37 * 2
    bits[slot >> 3] |= 1 << slot % 8
  }

  const body = Buffer.concat([bits, Buffer.from("🌴".repeat(30))])
  return `#job1-${body.toString("base64url")}.${crc32(body).toString(16).padStart(8, "0")}`
}

test("the largest job opens, plays, and is listed with 200 others", () => onTitle(async tab => {
  await tab.until(() => document.querySelector(".title") !== null)
  await tab.run(link => { location.hash = link }, largestLink())
  await tab.until(() => document.querySelector(".measures dd")?.textContent === "8.00 ha")
  await tab.click("Save")
  await tab.run(() => {
    const [key, text] = Object.entries(localStorage).find(([key]) => key.includes("job/"))
    const id = key.split("job/")[1]
    for (let copy = 0; copy < 200; copy++) localStorage[key + copy] = text.replace(id, id + copy)
  })

  await tab.click("Play")
  await tab.wait(0.4)
  assert.equal(await tab.text(".tide b"), "5:00")
  await tab.click("Pause")
  await tab.click("All jobs")
  await tab.until(() => document.querySelectorAll(".kept").length === 201)
}))
