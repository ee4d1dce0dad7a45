#!/usr/bin/env node
// Prints reports to PDF, and reads them back.
import assert from "node:assert/strict"
import { test } from "node:test"
import { auditOf, failing, openReport } from "./lib/audits.mjs"
import { openTab } from "./lib/browser.mjs"
import { expectReadable, papers } from "./lib/printing.mjs"

const tab = await openTab()

async function expectReadableOnEachPaper() {
  for (const paper in papers) await expectReadable(tab, paper)
}

// The counts that aren't zero.
const totals = async () => (await tab.texts(".totals > div")).filter(total => !total.endsWith(" 0"))

test("a report with one difference is printed in full", async () => {
  await openReport(tab, auditOf("listbox"), failing(["Home moves to the first item"]))
  assert.deepEqual(await totals(), ["Same 10", "Different 1"])
  await expectReadableOnEachPaper()
})

test("the check of a printout notices each way to spoil one", async () => {
  for (const [style, complaint] of [
    [".finding { position: relative } .finding::after { content: ''; position: absolute; inset: 0; background: red }", /is painted over/],
    [".actual { translate: 0 -22px }", /is printed on other text/],
    [".contrast { outline: 1px solid; outline-offset: -24px }", /has a line through it/],
    [".actual { height: 12px; overflow: hidden }", /is cut off/],
    [".actual { display: none }", /“Nothing happens.” isn't printed/],
    [":has(.steps) { display: block !important } .steps { break-after: page }", /is split/],
  ]) {
    await openReport(tab, auditOf("listbox"), failing(["Home moves to the first item"]))
    await tab.run(textContent => document.head.append(Object.assign(document.createElement("style"), { textContent })), style)
    await assert.rejects(expectReadable(tab, "A4"), complaint)
  }
})
