# Reviews

## 2027-01-09, at 586f1e5

One bug, which is slowness on very long lists. No wrong report, lost answer or trapped focus was found.

### What was tried
All of it was on the built site, in Chromium.
- About 800 reported sequences were pressed in the live specimen and held to their expected results, for all twelve patterns. The labels had two items, single letters, digits, flags, markup, Greek and Turkish.
- 1,440 random audits, with failures, workarounds and ticks, were held to a separate model: each check's status, who's blamed, notes and workarounds.
- Double clicks, two tabs, a save cut short, full storage, broken Unicode in a note, an input method, a dead key, tabbing back in after a replay, printing to PDF in dark mode, and lists of up to 8,000 items.
- Not tried: another browser, a screen reader, or GitHub's Markdown, so the gap that README.md names there is still open. The address `https://shop.example/check_out?a=1&b=2#pay` is written with a backslash before its `_`, `&` and `#`.

### Bug: Replay takes minutes on a very long list
- **Input:** a selection list with 8,000 different items, about as many as a list of Italy's towns. Answer “Nothing happens.” for “Down Arrow goes on through to the last item” and the rest as the same, and press that difference's Replay in the report.
- **Right answer:** the specimen reaches the last item in a few seconds. Replay is how a reader sees the expected result, and these four steps take 3 s with 250 items. No limit on items is given, and the report on this list opens in half a second.
- **What it did:** it took 6 min 21 s. With 3,000 items it took 56 s, and with 1,000 it took 8 s. An autocomplete field and a set of checkboxes are about as slow. Compare starts the same replay by itself when it asks that check.

### For the owner to decide
Each was seen, and looks deliberate. The first could do the most harm. The items are Apple, Banana, Cherry and blueberry unless others are given.
1. **Any text is a workaround, and it's by keyboard unless the box is ticked.** In a selection list, answer Enter “The list opens, but no item has the focus.”, and Space and Down Arrow “Nothing happens.” All three are Essential. Type “None” or “Click the first item.” as Enter's workaround, and they drop to Important and can be accepted. A list that needs a mouse is then reported with 0 differences.
2. **A repeated label is dropped, so a count of presses can be wrong for the client's list.** With United States, Canada, Australia, Canada, United States and Zambia, the step from Canada is “Press Down Arrow 2 times”, to reach Zambia. A faultless list takes 4, and so would fail an Essential check. Only the labels form says that a repeat counts once, and the report doesn't.
3. **New labels keep the old answers, or drop a failure, with no warning.** Answer a selection list's 21 checks as the same for Standard, Express, Next day and Collect in store, and change the items to Red, Green, Navy and Blue. It's still the same “on all 21 checks”. Fail a menu's “Down Arrow goes on through to the last item”, which is Essential, and cut the items to two. The report says “There are none.”
4. **Accepted failures can leave Essential checks untested under a green message.** In an autocomplete field, answer “Nothing happens.” for Down Arrow and Up Arrow opening the list, and accept both. The report has “There are none, apart from those accepted.” in green, though 7 checks are untested and 3 of those are Essential. They're listed below it, but the Markdown doesn't give their importance.
5. **A tick outlasts a rewritten Actual.** Accept “Something else happens.” with the note “It beeps.”, and change the note to “It deletes the file.” That's now the Actual, and it's still accepted. The ticket asks both that a note can be edited and that a tick is for “that very result”.
6. **The example's place outlasts its notice.** After “Clear the answers”, the auditor's own report still says “Where: The checkout page of an imaginary shop”.
