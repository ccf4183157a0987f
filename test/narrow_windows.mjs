#!/usr/bin/env node
// Nothing is cut off at the sides, from 320 pixels up. Unlike a page test, this has scroll bars that
// take room, and can measure the words on the chart.
import assert from "node:assert/strict"
import { test } from "node:test"
import { withTab } from "./lib/browser.mjs"
import { checkEveryScreen } from "./lib/screens.mjs"

// A layout has the least room at 320, and just past each width where the styles change.
const windows = [[320, 640], [320, 320], [360, 640], [481, 640], [568, 320], [601, 640], [701, 400], [981, 640]]

// This runs in the page. A needle at the end of its track is meant to overhang it.
function spillingElements() {
  return [...document.querySelectorAll("main *:not(.gauge, .track, .confetti, .confetti *, .sr-only, svg *)")]
    .filter(element => {
      const box = element.getBoundingClientRect()
      return box.width > 1 && (box.left < 0 || box.right > innerWidth || element.scrollWidth > element.clientWidth + 1)
    })
    .map(element => `${element.localName}.${element.classList[0] ?? ""}`)
}

test("nothing on any screen is cut off at the sides", () => withTab(async tab => {
  const faults = []
  await checkEveryScreen(tab, async screen => {
    for (const [width, height] of windows) {
      await tab.resize(width, height)
      const [chart] = await tab.boxes("#chart")
      const outside = (words, left, right) => words.filter(word => word.x < left - 1 || word.x + word.width > right)
      const words = [
        ...outside(await tab.pageWords(), 0, width),
        ...outside(await tab.chartWords(), chart?.left, chart?.right),
      ]

      const cut = new Set([...await tab.run(spillingElements), ...words.map(word => word.text)])
      if (cut.size > 0) faults.push(`${screen}, at ${width} by ${height}: ${[...cut].join(", ")}`)
    }
  })

  assert.deepEqual(faults, [])
}))
