#!/usr/bin/env node
// Prints random reports to PDF, to test that every word can be read wherever the pages break.
// To try more reports, give their number, as in `test/print_random_reports.mjs 1000`.
import { test } from "node:test"
import { auditOf, openReport, patterns } from "./lib/audits.mjs"
import { openTab } from "./lib/browser.mjs"
import { expectReadable, papers } from "./lib/printing.mjs"

const tab = await openTab()
const reports = Number(process.argv[2] ?? 36)

const results = [
  "Nothing happens.",
  "Focus disappears, or jumps to the top of the page.",
  "The wrong thing is chosen, run or shown.",
  "It does all that, but the page scrolls too.",
]

// The same seed always gives the same report.
function diceFor(seed) {
  let state = seed
  function below(limit) {
    state = (Math.imul(state, 1664525) + 1013904223) >>> 0
    return Math.floor((state / 2 ** 32) * limit)
  }

  below(1)
  const oneIn = odds => below(odds) === 0
  const oneOf = choices => choices[below(choices.length)]

  // Anything that the auditor types may be a few lines, more than a sheet, or one very long word.
  function text() {
    if (oneIn(20)) return "W".repeat(1 + below(400))
    const words = 1 + below(oneOf([3, 3, 3, 10, 10, 10, 60, 60, 1200]))
    return Array.from({ length: words }, () => oneOf(["the", "field", "jumps", "Quickly", "away,", "(again)"])).join(" ")
  }

  return { below, oneIn, oneOf, text }
}

for (let seed = 0; seed < reports; seed++) {
  const pattern = patterns[seed % patterns.length]
  test(`random report ${seed}, on ${pattern}`, async () => {
    const { below, oneIn, oneOf, text } = diceFor(seed)
    const sometimes = odds => (oneIn(odds) ? text() : "")
    const audit = auditOf(pattern, {
      items: oneOf([[], ["Apple", text(), "Cherry"], ["Alpha", ...Array.from({ length: 1 + below(300) }, (_, i) => `San Town ${i}`)]]),
      name: sometimes(2),
      nickname: sometimes(4),
      place: sometimes(3),
      began_as_example: oneIn(5),
    })

    // The way in always works, or most reports would have nothing else to tell.
    const failureOdds = 2 + below(5)
    await openReport(tab, audit, title => {
      if (title.startsWith("Tab moves to the control") || !oneIn(failureOdds)) return undefined
      return { result: oneOf(results), note: sometimes(3), workaround: sometimes(3), needsMouse: oneIn(2), isAccepted: oneIn(3) }
    })

    await tab.emulate("", { "prefers-color-scheme": oneOf(["light", "dark"]) })
    for (const paper in papers) {
      // Starting lower down the first sheet moves the breaks, as another font would.
      await tab.run(pixels => { document.querySelector("main").style.paddingTop = `${pixels}px` }, below(1000))
      await expectReadable(tab, paper, { printBackground: oneIn(3) })
    }
  })
}
