// Audits for the scripts to open, and the steps that answer their checks.

const answers = (purpose, typing, amount, showing = "pops_up") => ({ purpose, typing, amount, showing })

// What the interview is told about each pattern.
const interviews = {
  action_menu: answers("commands", "no_typing", "nothing"),
  radio_menu: answers("commands", "no_typing", "one"),
  checkbox_menu: answers("commands", "no_typing", "several"),
  links: answers("navigates", "no_typing", "nothing"),
  select: answers("sets_value", "no_typing", "one"),
  checkboxes: answers("sets_value", "no_typing", "several"),
  listbox: answers("sets_value", "no_typing", "one", "always_shows"),
  multi_listbox: answers("sets_value", "no_typing", "several", "always_shows"),
  autocomplete: answers("sets_value", "takes_typing", "one"),
  multi_combobox: answers("sets_value", "takes_typing", "several"),
  command_search: answers("commands", "takes_typing", "nothing"),
  page_search: answers("navigates", "takes_typing", "nothing"),
}

export const patterns = Object.keys(interviews)

export function auditOf(pattern, { items = ["Apple", "Banana", "Cherry", "blueberry"], ...others } = {}) {
  return { answers: interviews[pattern], name: "Fruit", item_lines: items.join("\n"), ...others }
}

// Answers the checks in Compare, and opens the report. `answerFor` takes a check's title, and gives
// undefined if it's the same, or else a `result` and perhaps a `note`, a `workaround`, `needsMouse`
// and `isAccepted`.
export async function openReport(tab, audit, answerFor) {
  await tab.open(audit, "/compare")
  for (let title; (title = await tab.run(askedTitle));) await tab.run(answer, answerFor(title) ?? null)
  await tab.visit("/report", ".results")
}

// An `answerFor` where nothing happens on these checks.
export const failing = (titles, accepted = []) => title =>
  titles.includes(title) ? { result: "Nothing happens.", isAccepted: accepted.includes(title) } : undefined

// These two run in the page.
const askedTitle = () => document.querySelector(".panel:not(.finished) #question-title")?.textContent

async function answer(given) {
  const drawn = () => new Promise(done => setTimeout(done))
  const field = words => [...document.querySelectorAll("label")].find(label => label.textContent.startsWith(words))?.control
  async function click(element) {
    element?.click()
    await drawn()
  }

  async function type(input, text) {
    if (input && text) Object.assign(input, { value: text }).dispatchEvent(new Event("input", { bubbles: true }))
    await drawn()
  }

  if (!given) return click(document.querySelector("button.same"))

  // A check doesn't offer every result or every field.
  await click(field(given.result) ?? field("Something else happens."))
  await type(field("A note for the report"), given.note)
  await type(field("Workaround"), given.workaround)
  if (given.needsMouse) await click(field("It needs a mouse"))
  if (given.isAccepted) await click(field("This is acceptable"))
  await click(document.querySelector(".panel form button"))
}
