#!/usr/bin/env node
// Puts the HTML tab's markup in a form with no script, as the client's developer might.
import assert from "node:assert/strict"
import { test } from "node:test"
import { auditOf } from "./lib/audits.mjs"
import { openTab } from "./lib/browser.mjs"

const tab = await openTab()

// How often a form is submitted by Enter, Space and a click on the button in this markup.
async function submissionsOf(html) {
  await tab.visit(`data:text/html;charset=utf-8,${encodeURIComponent(`<form>${html}</form>`)}`, "button")
  await tab.run(() => {
    window.submissions = 0
    document.forms[0].onsubmit = event => {
      event.preventDefault()
      window.submissions++
    }

    document.querySelector("button").focus()
  })

  await tab.press("Enter")
  await tab.press("Space")
  await tab.click("button")
  return tab.run(() => window.submissions)
}

test("a button with no type submits the form each time", async () => {
  assert.equal(await submissionsOf("<button>Fruit</button>"), 3)
})

for (const pattern of ["checkboxes", "action_menu", "radio_menu", "checkbox_menu", "links"]) {
  for (const isOpen of [false, true]) {
    test(`the button of ${pattern}, copied while ${isOpen ? "open" : "closed"}, doesn't submit it`, async () => {
      await tab.open(auditOf(pattern), "/specimen?tab=html")
      if (isOpen) await tab.click("#specimen-control")
      const html = await tab.run(() => document.querySelector(".html code").innerText)
      assert(html.includes(`aria-expanded="${isOpen}"`))
      assert.equal(await submissionsOf(html), 0)
    })
  }
}
