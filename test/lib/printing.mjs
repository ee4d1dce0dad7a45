// Prints the report that's open, and holds the PDF to what the page has.
import assert from "node:assert/strict"
import { charactersIn } from "./pdf.mjs"

// In inches. Chromium's default margins are a centimeter.
export const papers = { A4: { width: 8.27, height: 11.7 }, Letter: { width: 8.5, height: 11 } }
const margin = 1 / 2.54

// A PDF has no spaces where a line wraps, and has its capitals and ligatures as they're drawn.
const squeezed = text => text.normalize("NFKC").replace(/\s/g, "").toUpperCase()

// Expects that every word is printed and can be read, that each part comes after the one before,
// and that no difference is split if it would fit on a sheet.
export async function expectReadable(tab, paperName, { printBackground = false } = {}) {
  const paper = papers[paperName]
  const { data } = await tab.send("Page.printToPDF", {
    paperWidth: paper.width,
    paperHeight: paper.height,
    printBackground,
    generateTaggedPDF: false,
  })

  const characters = charactersIn(Buffer.from(data, "base64"))
    .flatMap(character => squeezed(character.text).split("").map(text => ({ ...character, text })))
  const printed = characters.map(character => character.text).join("")
  const spoiled = characters.findIndex(character => character.fault)
  if (spoiled >= 0) {
    const { sheet, fault } = characters[spoiled]
    assert.fail(`on sheet ${sheet} of ${paperName}, “${printed.slice(spoiled, spoiled + 40)}” ${fault}`)
  }

  let position = 0, previous
  for (const part of await partsOnOneLongSheet(tab, paper)) {
    const own = part.texts.flatMap(text => {
      const start = printed.indexOf(squeezed(text), position)
      assert(start >= 0, `on ${paperName}, “${text.slice(0, 80)}” isn't printed in its place`)
      position = start + squeezed(text).length
      return characters.slice(start, position)
    })

    const name = `on ${paperName}, the part that begins “${part.texts.slice(0, 3).join("").slice(0, 80)}”`
    assert(!previous || isBelow(own[0], previous), `${name} starts before the last has ended`)
    previous = own.at(-1)
    if (part.isDifference && part.height < inPixels(paper.height) - 1) {
      assert(own[0].sheet === own.at(-1).sheet, `${name} is split, though it would fit on a sheet`)
    }
  }
}

const isBelow = (a, b) => a.sheet > b.sheet || (a.sheet === b.sheet && a.box.top < b.box.bottom)
const inPixels = inches => Math.floor((inches - 2 * margin) * 96)

// The report's parts with their print styles, at the paper's width but with no breaks. Their texts
// are all that the screen has, apart from its buttons, its links and the specimen.
async function partsOnOneLongSheet(tab, paper) {
  const width = inPixels(paper.width)
  await tab.send("Emulation.setDeviceMetricsOverride", { width, height: 900, deviceScaleFactor: 1, mobile: false })
  await tab.emulate("print")
  const parts = await tab.run(() => {
    const texts = new Map()
    const walker = document.createTreeWalker(document.querySelector("main"), NodeFilter.SHOW_TEXT)
    while (walker.nextNode()) {
      const { data, parentElement } = walker.currentNode
      if (!data.trim() || parentElement.closest(".on-screen, .data-table > :not(table)")) continue
      const part = parentElement.closest(".finding, .accepted > li, .untested > li, section, main > *")
      texts.set(part, [...(texts.get(part) ?? []), data])
    }

    return [...texts].map(([part, texts]) =>
      ({ texts, isDifference: part.matches(".finding"), height: part.getBoundingClientRect().height }))
  })

  await tab.emulate("")
  await tab.send("Emulation.clearDeviceMetricsOverride")
  return parts
}
