# Reviews

## 2027-01-09, at 586f1e5

One bug, which is slowness on very long lists. No wrong report, lost answer or trapped focus was found.

### What was tried
All of it was on the built site, in Chromium.
- About 800 reported sequences were pressed in the live specimen and held to their expected results, for all twelve patterns. The labels had two items, single letters, digits, flags, markup, Greek and Turkish.
- 1,440 random audits, with failures, workarounds and ticks, were held to a separate model: each check's status, who's blamed, notes and workarounds.
- Double clicks, two tabs, a save cut short, full storage, broken Unicode in a note, an input method, a dead key, tabbing back in after a replay, printing to PDF in dark mode, and lists of up to 8,000 items.
- Not tried: another browser, a screen reader, or GitHub's Markdown, so the gap that README.md names there is still open. The address `https://shop.example/check_out?a=1&b=2#pay` is written with a backslash before its `_`, `&` and `#`.

### Bug: Replay takes minutes on a very long list
- **Input:** a selection list with 8,000 different items, about as many as a list of Italy's towns. Answer “Nothing happens.” for “Down Arrow goes on through to the last item” and the rest as the same, and press that difference's Replay in the report.
- **Right answer:** the specimen reaches the last item in a few seconds. Replay is how a reader sees the expected result, and these four steps take 3 s with 250 items. No limit on items is given, and the report on this list opens in half a second.
- **What it did:** it took 6 min 21 s. With 3,000 items it took 56 s, and with 1,000 it took 8 s. An autocomplete field and a set of checkboxes are about as slow. Compare starts the same replay by itself when it asks that check.

### For the owner to decide
Each was seen, and looks deliberate. The first could do the most harm. The items are Apple, Banana, Cherry and blueberry unless others are given.
1. **Any text is a workaround, and it's by keyboard unless the box is ticked.** In a selection list, answer Enter “The list opens, but no item has the focus.”, and Space and Down Arrow “Nothing happens.” All three are Essential. Type “None” or “Click the first item.” as Enter's workaround, and they drop to Important and can be accepted. A list that needs a mouse is then reported with 0 differences.
2. **A repeated label is dropped, so a count of presses can be wrong for the client's list.** With United States, Canada, Australia, Canada, United States and Zambia, the step from Canada is “Press Down Arrow 2 times”, to reach Zambia. A faultless list takes 4, and so would fail an Essential check. Only the labels form says that a repeat counts once, and the report doesn't.
3. **New labels keep the old answers, or drop a failure, with no warning.** Answer a selection list's 21 checks as the same for Standard, Express, Next day and Collect in store, and change the items to Red, Green, Navy and Blue. It's still the same “on all 21 checks”. Fail a menu's “Down Arrow goes on through to the last item”, which is Essential, and cut the items to two. The report says “There are none.”
4. **Accepted failures can leave Essential checks untested under a green message.** In an autocomplete field, answer “Nothing happens.” for Down Arrow and Up Arrow opening the list, and accept both. The report has “There are none, apart from those accepted.” in green, though 7 checks are untested and 3 of those are Essential. They're listed below it, but the Markdown doesn't give their importance.
5. **A tick outlasts a rewritten Actual.** Accept “Something else happens.” with the note “It beeps.”, and change the note to “It deletes the file.” That's now the Actual, and it's still accepted. The ticket asks both that a note can be edited and that a tick is for “that very result”.
6. **The example's place outlasts its notice.** After “Clear the answers”, the auditor's own report still says “Where: The checkout page of an imaginary shop”.

## 2027-01-09, at a7a971e

A second review of the same code, looking where the first didn't. Three bugs: two in print, and one in high contrast. The first can leave a client without part of a report.

### What was tried
All of it was on the built site, in Chromium 156.
- About 2,600 PDFs of random reports, for all twelve patterns, on A4 and Letter, each searched for text that's printed over other text.
- High contrast (emulated forced colors), light and dark. Windows down to 320 by 256, where the specimen's focused item stayed clear of the header and the bottom bar.
- Back from another site, with and without the browser's cache, a frozen tab, blocked storage, a script that fails to load, odd addresses, a save in the oldest layout, a held Enter, Back during a dialog, and undo in the labels. No answer was lost or misplaced.
- Sorting the table, the downloaded file, the HTML tab's markup in a form, and the letter checks in Chromium's own select. Typing a note takes 0.1 s a key with 3,000 items, and 0.4 s with 8,000.
- Still not tried: another browser, a screen reader, GitHub's Markdown, or a real printer.

### Bug 1: In print, the table can cover the end of the report
- **Input:** a set of links named Fruit, with the items Apple, Banana, Cherry and blueberry. Answer “Nothing happens.” for “Space opens the list”, “Shift+Tab moves to the previous item”, “Enter goes to the item's page” and “Tab leaves the open list”, and the rest as the same. Print the report to a PDF, on Letter with the default margins.
- **Right answer:** all four differences in full, as on screen. SPEC.md promises the steps to reproduce each.
- **What it did:** on page 3, “All the checks” is printed over difference 4, and hides all that follows its step 3. Its last three steps, its Expected and its Actual can't be seen. The screen gives no sign of it.
- **It hides other sections too,** with the same labels and result, on A4:
  - In a selection list, fail Down Arrow and End opening the list, Up Arrow, Home, typing “c” to jump, and Enter choosing. Accept Home's. Its Actual is hidden, though the ticket says that every accepted check is in the report, in print too, “with what the client's version did”.
  - In a command search, fail Shift+Tab moving back out, typing “c”, Down Arrow opening the list, Up Arrow moving back and wrapping, Enter running the command, and Escape closing without choosing. Accept Down Arrow's. Three of the five entries under “Untested” are hidden, and a fourth loses its cause.
- **How often:** 36 of 2,617 PDFs had text that ran into the table or under it. It depends on where the pages break, so a machine with other fonts may need other inputs.

### Bug 2: In print, a long Expected runs into its Actual
- **Input:** an autocomplete field with the items Alpha, Beta and “San Town 0” to “San Town 249”, as a list of towns might have 250 with one initial. Answer “The wrong thing is chosen, run or shown.” for “Typing “s” suggests the matching items”, and print on A4.
- **Right answer:** the Actual below the Expected, so that both can be read.
- **What it did:** the Actual is printed on top of the Expected's last line. It's the same with 500 such items. With 150, bug 1 hides all five entries under “Untested”.

### Bug 3: In high contrast, the current check has no title in Compare's list
- **Input:** turn on forced colors, as Windows' contrast themes do, and open Compare with any check being asked.
- **Right answer:** its title can be read under “All the checks”, as the others can.
- **What it did:** the title is white on white in the light theme, and black on near black in the dark one. The question above still has it, so this is minor.

### For the owner to decide
Each was seen, and may be deliberate.
1. **A sample name goes into the report with no notice.** Give a selection list the items Mr, Mrs, Ms and Dr, and leave its name blank. The report is headed “Delivery”, and each first step says to put the focus just before “Delivery”. The notice about samples goes as soon as there are two items.
2. **A field that matches anywhere in a label fails an Essential check.** With Accra, Berlin, Lagos, Lima and Oslo, typing “l” has to suggest Lagos and Lima. If the client's also suggests Berlin and Oslo, and the auditor says so, that can't be accepted, and it leaves 5 checks untested. README.md gives the rule, but the page doesn't.
3. **The letter to type can be one that a faultless list, or a keyboard, won't answer to.** With “Select a country”, Afghanistan, Åland Islands, Albania and Belgium, “å” should reach Åland Islands. Chromium's own select ignores the accent and goes to Afghanistan. With 東京メトロ, 都営地下鉄, ＪＲ東日本 and 京王線, the step is to type a full-width “ｊ”, and a plain “j” doesn't reach that item in the specimen. These checks are Optional.
4. **The HTML to build from submits a form.** For a set of checkboxes, which the interview calls one field of a form, the HTML tab's button has no `type="button"`, though the live one does. Pasted in a form, Enter on it submits the form.
