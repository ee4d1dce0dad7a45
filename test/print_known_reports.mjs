#!/usr/bin/env node
// Prints reports that were chosen by hand to PDF, and reads them back. Most of these once lost words.
import assert from "node:assert/strict"
import { test } from "node:test"
import { auditOf, failing, openReport } from "./lib/audits.mjs"
import { openTab } from "./lib/browser.mjs"
import { expectReadable, papers } from "./lib/printing.mjs"

const tab = await openTab()

async function expectReadableOnEachPaper() {
  for (const paper in papers) await expectReadable(tab, paper)
}

// The counts that aren't zero.
const totals = async () => (await tab.texts(".totals > div")).filter(total => !total.endsWith(" 0"))

test("a report with one difference is printed in full", async () => {
  await openReport(tab, auditOf("listbox"), failing(["Home moves to the first item"]))
  assert.deepEqual(await totals(), ["Same 10", "Different 1"])
  await expectReadableOnEachPaper()
})

test("the check of a printout notices each way to spoil one", async () => {
  for (const [style, complaint] of [
    [".finding { position: relative } .finding::after { content: ''; position: absolute; inset: 0; background: red }", /is painted over/],
    ["h1 { translate: 0 -22px }", /is printed on other text/],
    [".contrast { outline: 1px solid; outline-offset: -24px }", /has a line through it/],
    ["h1 { height: 20px; overflow: hidden }", /is cut off/],
    [".actual { visibility: hidden }", /“Nothing happens.” isn't printed/],
    [":has(.steps) { display: block !important } .steps { break-after: page }", /is split/],
  ]) {
    await openReport(tab, auditOf("listbox"), failing(["Home moves to the first item"]))
    await tab.run(textContent => document.head.append(Object.assign(document.createElement("style"), { textContent })), style)
    await assert.rejects(expectReadable(tab, "A4"), complaint)
  }
})

test("the table begins after a set of links' last difference", async () => {
  await openReport(tab, auditOf("links"), failing([
    "Space opens the list",
    "Shift+Tab moves to the previous item",
    "Enter goes to the item's page",
    "Tab leaves the open list",
  ]))

  assert.deepEqual(await totals(), ["Same 10", "Different 4"])
  assert.deepEqual(await tab.texts("#difference-4 kbd"), ["Tab", "Enter", "Tab", "Tab", "Shift+Tab"])
  assert.deepEqual(await tab.texts("#difference-4 dd"), ["Focus moves to “Apple”.", "Nothing happens."])
  assert.equal((await tab.texts("tbody tr")).length, 14)
  await expectReadableOnEachPaper()
})

test("an accepted check's Actual can be read", async () => {
  const reopens = "Down Arrow reopens the list at the chosen item"
  await openReport(tab, auditOf("select"), failing([
    "Shift+Tab moves back out of the control",
    "Down Arrow opens the list",
    "Down Arrow goes on through to the last item",
    "End moves to the last item",
    "Home moves to the first item",
    reopens,
  ], [reopens]))

  assert.deepEqual(await totals(), ["Same 15", "Different 5", "Accepted 1"])
  assert.deepEqual(await tab.texts(".accepted :is(h3, dd)"), [reopens, "Nothing happens."])
  await expectReadableOnEachPaper()
})

test("each untested check can be read with its cause", async () => {
  await openReport(tab, auditOf("autocomplete"), failing([
    "Shift+Tab moves back out of the control",
    "Escape clears the field",
    "Down Arrow opens the list at its first item",
    "Up Arrow opens the list at its last item",
  ]))

  assert.deepEqual(await totals(), ["Same 8", "Different 4", "Untested 7"])
  assert.deepEqual(await tab.texts(".untested small"), Array(7).fill("Couldn't be reached, because of differences 2 and 4."))
  await expectReadableOnEachPaper()
})

for (const count of [250, 150]) {
  test(`an Expected that names ${count} towns is clear of all that follows it`, async () => {
    const towns = Array.from({ length: count }, (_, i) => `San Town ${i}`)
    await openReport(tab, auditOf("autocomplete", { items: ["Alpha", "Beta", ...towns] }), title =>
      title === "Typing “s” suggests the matching items" ? { result: "The wrong thing is chosen, run or shown." } : undefined)

    assert.deepEqual(await totals(), ["Same 13", "Different 1", "Untested 5"])
    assert.deepEqual((await tab.texts(".expected"))[0].match(/San Town \d+/g), towns)
    await expectReadableOnEachPaper()
  })
}

test("an unfinished report with every notice can be read, wherever its summary breaks", async () => {
  const audit = auditOf("select", { name: "", items: ["Aa", "Ab"], place: "The checkout page", began_as_example: true })
  await tab.open({ ...audit, answers: { ...audit.answers, amount: "nothing" } }, "/report")
  assert.equal((await tab.texts(".alert, .identity > p")).length, 7)
  for (let pixels = 400; pixels < 1000; pixels += 25) {
    await tab.run(pixels => { document.querySelector("main").style.paddingTop = `${pixels}px` }, pixels)
    await expectReadable(tab, "Letter")
  }
})
