#!/usr/bin/env node
// With forced colors, light or dark, the page can still be read. A page test can't turn those on.
import assert from "node:assert/strict"
import { describe, test } from "node:test"
import { withTab } from "./lib/browser.mjs"
import { checkEveryScreen } from "./lib/screens.mjs"

const bandColors = [[154, 168, 208], [99, 216, 255], [255, 228, 92], [255, 77, 109]]

function forceColors(tab, theme) {
  return tab.send("Emulation.setEmulatedMedia", {
    features: [{ name: "forced-colors", value: "active" }, { name: "prefers-color-scheme", value: theme }],
  })
}

function luminance(color) {
  const [red, green, blue] = color.map(part => ((part / 255 + 0.055) / 1.055) ** 2.4)
  return 0.2126 * red + 0.7152 * green + 0.0722 * blue
}

// How far the ink stands out from what's behind it, which is taken to be the median pixel.
function contrast(colors) {
  const levels = colors.map(color => luminance(color) + 0.05).sort((a, b) => a - b)
  const behind = levels[levels.length >> 1]
  return Math.max(levels.at(-1) / behind, behind / levels[0])
}

// The box of a word on the chart is so tight that it may be mostly ink.
function withMargin(box) {
  return { ...box, x: box.x - 2, y: box.y - 2, width: box.width + 4, height: box.height + 4 }
}

// WCAG asks for a contrast of 4.5.
async function faintOnes(tab, words) {
  const colors = await tab.colorsIn(words)
  return words.filter((_, i) => contrast(colors[i]) < 4.5).map(word => word.text)
}

// Expects each gauge to show its bands and its needle, and gives the band that each needle is in.
async function readGauges(tab) {
  const needles = await tab.boxes(".needle")
  const bands = []
  for (const [i, track] of (await tab.boxes(".track")).entries()) {
    // The needle stands up above the track, with a dark line around it.
    const tip = { x: needles[i].x - 2, y: needles[i].y + 2, width: 10, height: 1 }
    const [row, across] = await tab.colorsIn([{ ...track, y: track.y + 4, height: 1 }, tip])
    assert.deepEqual(bandColors.filter(band => row.some(color => `${color}` === `${band}`)), bandColors)
    assert(contrast(across) >= 4.5)
    const share = (needles[i].x + needles[i].width / 2 - track.x) / track.width
    bands.push([0.2, 0.6, 0.8].filter(start => share > start).length)
  }

  return bands
}

describe("with forced colors", { concurrency: true }, () => {
  for (const theme of ["light", "dark"]) {
    test(`the gauges and the chart show in the ${theme} theme`, () => withTab(async tab => {
      await forceColors(tab, theme)
      await tab.visit("/?hill=1", 1100, 900)
      await tab.click("Jump")
      await tab.playUntil("On the edge")
      assert.deepEqual(await readGauges(tab), [2, 2])
      await tab.playUntil("Stand up to land")
      assert.deepEqual(await readGauges(tab), [3, 3])

      await tab.click("See the standings")
      const words = await tab.chartWords()
      for (const text of ["Meters above the snow", "Meters gained on the jury's trial jump", "120 m", "-40"]) {
        assert(words.some(word => word.text === text), text)
      }

      // The name is in the right half of its button.
      const [chosen] = await tab.boxes(".legend [aria-pressed=true]")
      const name = { text: "You", x: chosen.x + chosen.width / 2, y: chosen.y + 6, width: chosen.width / 3, height: 14 }
      assert.deepEqual(await faintOnes(tab, [...words.map(withMargin), name]), [])
    }))
  }

  test("every word and icon on every screen can be read in both themes", () => withTab(async tab => {
    const faint = new Set()
    await checkEveryScreen(tab, async () => {
      for (const theme of ["light", "dark"]) {
        await forceColors(tab, theme)
        await tab.resize(1000, 900)
        await tab.run(() => document.getAnimations().forEach(animation => animation.finish()))
        const words = [...await tab.pageWords(), ...(await tab.chartWords()).map(withMargin)]
        assert(words.length > 0)
        for (const text of await faintOnes(tab, words)) faint.add(`${text}, in the ${theme} theme`)
      }
    })

    assert.deepEqual([...faint], [])
  }))
})
