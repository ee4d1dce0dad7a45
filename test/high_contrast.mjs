#!/usr/bin/env node
// Turns on forced colors, and measures the text as it's drawn.
import assert from "node:assert/strict"
import { test } from "node:test"
import { auditOf, failing, openReport, patterns } from "./lib/audits.mjs"
import { openTab } from "./lib/browser.mjs"

const tab = await openTab()

// Each text inside a match, with the color behind it and its contrast with that color.
async function textsIn(selector) {
  await tab.run(() => document.getAnimations().forEach(animation => animation.finish()))
  const { data } = await tab.send("Page.captureScreenshot", { optimizeForSpeed: true })
  return tab.run(async (selector, png) => {
    const picture = await createImageBitmap(new Blob([Uint8Array.from(atob(png), byte => byte.charCodeAt(0))]))
    const canvas = new OffscreenCanvas(picture.width, picture.height).getContext("2d", { willReadFrequently: true })
    canvas.drawImage(picture, 0, 0)

    // This is WCAG's relative luminance, with the 0.05 that it adds for a ratio.
    const linear = byte => (byte <= 10 ? byte / 255 / 12.92 : ((byte / 255 + 0.055) / 1.055) ** 2.4)
    const lightness = pixel =>
      0.2126 * linear(pixel & 255) + 0.7152 * linear((pixel >> 8) & 255) + 0.0722 * linear((pixel >> 16) & 255) + 0.05

    const found = [], range = new Range()
    for (const walker = document.createTreeWalker(document.body, NodeFilter.SHOW_TEXT); walker.nextNode();) {
      const { data, parentElement } = walker.currentNode
      range.selectNode(walker.currentNode)
      const [line] = [...range.getClientRects()].sort((a, b) => b.width - a.width)
      if (!line || !/\w/.test(data) || !parentElement.closest(selector) || parentElement.closest(".sr-only")) continue

      // The background is the commonest color on the text's longest line, and the ink is the furthest from it.
      const area = [line.x, line.y, line.width, line.height].map(length => length * devicePixelRatio)
      const counts = new Map()
      for (const pixel of new Uint32Array(canvas.getImageData(...area).data.buffer)) counts.set(pixel, (counts.get(pixel) ?? 0) + 1)
      const [background] = [...counts].sort(([, a], [, b]) => b - a)[0]
      const ratios = [...counts.keys()].map(pixel => lightness(pixel) / lightness(background))
      found.push({ text: data.trim(), background, contrast: Math.max(...ratios, 1 / Math.min(...ratios)) })
    }

    return found
  }, selector, data)
}

async function expectLegible(selector) {
  const texts = await textsIn(selector)
  assert(texts.length > 0)
  assert.deepEqual(texts.filter(({ contrast }) => contrast < 4.5).map(({ text, contrast }) => `${text}: ${contrast.toFixed(1)}`), [])
}

// Compare replays its check, which could move the text while it's being measured.
const stopReplay = () => tab.click("#specimen-before")

for (const theme of ["light", "dark"]) {
  // The window has to hold all that's measured, and have enough pixels for a letter's true color.
  async function useHighContrast(height) {
    await tab.send("Emulation.setDeviceMetricsOverride", { width: 1280, height, deviceScaleFactor: 2, mobile: false })
    await tab.emulate("", { "forced-colors": "active", "prefers-color-scheme": theme })
  }

  test(`in the ${theme} theme, Compare's current check can be read and stands out`, async () => {
    await useHighContrast(1600)
    await tab.open(auditOf("select"), "/compare")
    await tab.click("button.same")
    await stopReplay()
    const current = ".all-checks [aria-current]"
    await expectLegible(current)
    const [title, status] = await textsIn(current)
    assert.deepEqual([title.text, status.text], ["Tab moves on past the control", "Ready"])

    const others = (await textsIn(".all-checks button:not([aria-current])")).filter(({ text }) => text === "Ready")
    assert(others.length > 0 && others.every(other => other.background !== status.background))
    await tab.hover(current)
    await expectLegible(current)
  })

  test(`in the ${theme} theme, every screen can be read`, async () => {
    await useHighContrast(3000)
    const accepted = ["End opens the list at its last item"]
    await openReport(tab, auditOf("select", { name: "" }), failing([...accepted, "Enter chooses the item", "Space chooses the item"], accepted))
    for (const path of ["/report", "/specimen", "/specimen?tab=labels", "/specimen?tab=html", "/"]) {
      await tab.visit(path, "h1")
      await expectLegible("body")
    }

    // Any answer's check can be the current one.
    await tab.visit("/compare", "#specimen")
    for (const status of ["same", "different", "accepted"]) {
      await tab.click(`.all-checks button:has(.is-${status})`)
      await stopReplay()
      await expectLegible("body")
    }
  })

  test(`in the ${theme} theme, a specimen's items can be read when they're focused, chosen or pointed at`, async () => {
    await useHighContrast(1000)
    for (const pattern of patterns) {
      // This screen is too short for an arrow key to scroll it.
      await tab.open(auditOf(pattern), "/specimen?tab=labels")
      const openList = async () => {
        if (await tab.run(() => document.querySelector("#specimen-list")?.hidden)) await tab.click("#specimen-control")
      }

      await openList()
      await tab.click("#specimen .item:nth-child(2)")
      await openList()
      for (const key of ["ArrowDown", "ArrowUp"]) {
        await tab.press(key)
        await expectLegible("#specimen")
        await tab.hover("#specimen .item:is([aria-selected=true], [aria-checked=true]), #specimen .item:last-child")
        await expectLegible("#specimen")
        await tab.hover("h1")
      }
    }
  })
}
