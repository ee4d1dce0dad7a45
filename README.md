# What Control Is This Really

The client calls it a dropdown. It might be a menu, a selection list, a set of links, or one of nine other things, and each should answer the keyboard differently. This page finds out which it is, builds one that works, and reports where the client's version differs.

1. **Interview.** Say what activating an item does, whether it takes typing, and how many things can be chosen. Twelve patterns narrow down to one. If the answers conflict there's a warning, which the report repeats.
2. **Specimen.** Try a working example by keyboard, beside its checks and its HTML. Give it the client's labels, and every step will use them.
3. **Compare.** For each check, press the same keys in the client's version and say what happened. If a key fails, later steps go round it by keys that worked, or else past it by a workaround that you give. Tick a harmless difference as acceptable.
4. **Report.** Each difference has steps to reproduce it, which you can replay in the specimen. Copy the report as Markdown, download it or print it.

"Open an example report", on the first screen, shows a finished one. An audit that began as the example says so, on every screen and in its report, until "Clear the answers" removes every answer, note and workaround. There's no server: the browser keeps one audit at a time. If that can't be read, the page starts blank, and says so until something is changed.

It's written in Stet, whose pages are experimental. It has been tried only in Chromium, and not with a screen reader.

    stet run --watch    # serves it at http://127.0.0.1:8080, and needs Node 22.15 or later
    stet prove          # proves the claims
    stet test           # runs the tests, some of them in Chromium, and with --scripts those in test/
    stet release        # writes the site to site/dist, for a host that sends every path to index.html

## Workarounds

A failed check can be given a workaround: what to do next, after the failed key, to bring the client's version to the expected result. The page can't tell whether a workaround works.

- It's saved with the answer, and tidied as a note is. A blank one is none. While its answer is the same, only scrolls or can't be reached, it's kept but counts for nothing.
- The failure stays a difference, unless it's accepted, but other checks can be reached through it. A check is untested just when every way to it goes through a reached failure without a workaround, and only those are blamed.
- Steps take the way with the fewest mouse workarounds, then the fewest workarounds, then the fewest steps, then the earlier check where they first differ.
- The numbered steps and Replay are the specimen's keys alone. A step that's got past by a workaround has it on a line underneath, and the report marks and counts the results that needed one.
- A selection list's three opening keys stay Important, though all fail, if one of them opens the list without focusing an item, and has a workaround that needs no mouse.

## Accepted differences

An Important or Optional check that's answered as different, even by scrolling, can be ticked “This is acceptable”. It's then no longer a difference, and the report lists it under “Accepted”, with no number or steps. With none accepted, the report has neither that section nor its count.

- The tick is saved with the answer. It goes when another result is chosen or the answer is cleared, and stays when the note or the workaround is edited. While its check can't be reached, it's kept but counts for nothing.
- An Essential check is never accepted. That includes a selection list's three opening keys while the report gives them as Essential, since a list that no key opens always has an Essential difference. Their ticks are kept, and Compare says why they don't count.
- Accepting a failure doesn't make its key work. Steps still go round it, or past it by its workaround, on a line with no number. A check that it keeps out of reach is still untested, and names it by its title.
- The Markdown has never said that there are no differences, so “There are none, apart from those accepted.” is only on screen and in print.

## The rules that it keeps

The specimen is a pure function from a state and a key to the next state, and the page only draws that state. The proofs are about that function, the report's data and the Markdown's paragraphs. They hold for all twelve patterns, any two or more labels and any answers. Pressing a key and listing the checks are proved never to panic. The other proofs say nothing about a call that panics or never ends.

These are only tested, and every rule below relies on them:
- **The page itself.** That's all that's drawn or printed, what each field and button does, saving, and the live specimen's markup and focus.
- **The words.** That's the first step (“Start afresh…”), the name of each key, each check's title, and the sentences of each expected and actual result.
- **Reading what was typed.** That's turning the lines of labels into items, and tidying the spaces in notes and workarounds.
- **The rest of the Markdown.** That's each difference's heading, with its number, title and importance, the lists of other checks, and joining and escaping the text. The counts are only tested too, wherever they're shown.

The tests read the Markdown with their own small reader. It has been through one CommonMark renderer by hand, and none of GitHub's kind, which may keep the backslashes in an address that it turns into a link.

**Every reported key sequence produces the stated expected result in the specimen.**
- Proved: a difference's steps, pressed from the start, end in the state that its check expects. On the way they use only keys that the auditor saw work or gave a workaround for.
- Proved: the report has every difference that can be reached, and none that the auditor didn't give. The Markdown has all of each one's steps, in order. Two steps that read alike press the same key as many times.
- Only tested: that the “Expected” sentences describe that state, and Replay. One test reads every check of every pattern off the screen in Chromium, and another out of the copied Markdown. Each presses the keys, and holds the specimen to every sentence.

**Steps never go through a failed key without giving the auditor's workaround there, and use none where keys that worked would do.**
- Proved: each failed step before the last has a line that ends with its workaround, and no other step has a line. A difference gives its own workaround too, and the Markdown has all of these in their places. A workaround counts just when it isn't blank and its key failed.
- Proved: a check is reached with no workaround if keys that worked can reach it. Its steps are the best way there, going by mouse workarounds, then workarounds, then steps.
- Only tested: finding a check's workaround among the saved answers, which every proof about workarounds takes on trust. So are the “(difference 2)” in a step's line, the label “by mouse”, marking the results that needed a workaround, and that a tie goes to the earlier check.

**A check that couldn't be reached because of an earlier failure is listed as untested.**
- Proved: a check is untested exactly when every way to it goes through a check that was reached, failed and has no workaround. The report's data has every untested check. An answer counts only while its check can be reached.
- Proved: each untested check blames at least one failure, so a faultless control leaves nothing untested. It blames just the failures without a workaround that would have led to it, whether they're differences or accepted.
- Proved: once there's nothing left to ask, every check is either answered or untested.
- Only tested: the sentence that names those failures.

**The specimen can always be entered and left by keyboard alone.**
- Proved: Tab from before it, or Shift+Tab from after it, goes in. Whatever keys, clicks or typing came first, repeating Tab gets out after it, and repeating Shift+Tab gets out before it. That takes at most one press more than there are items. Its focus is never on a hidden item.
- Proved: the specimen handles Tab and Shift+Tab itself, except going outward from the buttons on each side, which it leaves to the browser.
- Only tested: that the browser's focus follows the specimen's, and that the focused item is scrolled into sight. Both are tried in Chromium for every pattern.

**Each pattern has its own fixed checks, and an answer counts for just one.**
- Proved: a control has just the checks in site/src/rules/checklist.stet, each as important as it says there. The labels can rule out only two. Going on to the last item is left out if there are just two items, and jumping by a letter if no item after the first can be found by its initial.
- Proved: giving an answer changes no other, in that pattern or another. Under new labels it still stands for the same key, pressed as many times, though the steps before it and the items that it names may change.
- Only tested: which initials can be typed and which items they match. site/src/rules/golden/checks.txt has every check in words, for one set of labels. To change a check, change the catalog, the checklist and that file.

**A report never has one of the example's answers without saying that it began as the example.** The exception is an audit that was last saved by a build from before this notice.
- Proved: the example is marked as one, and giving or clearing an answer keeps the mark. The Markdown of a marked audit has the notice. “Clear the answers” removes the mark and every pattern's answers, and changes nothing else.
- Only tested: that nothing else removes the mark, by random runs of edits and reloads.

**A report never uses a sample name or sample items without saying so.** The sample name stands in for one that's blank or only spaces, and the sample items for fewer than two different ones. A label that was typed is the auditor's, even if it's the same as the sample.
- Proved: the notice mentions a sample name just when the control's name isn't the one that was typed, and sample items just when its items aren't. With the auditor's own name and items, there's no notice. The Markdown's “Labels” line has the notice's words.
- Only tested: that Compare and the report show the notice, in print too, the rest of its wording, and that the Markdown has no “Labels” line without it.

**Each difference gives the result that the auditor chose and the note that they wrote.** The exception is “Something else happens”, which its note replaces.
- Proved: the report's data has both from the saved answer, and the Markdown has them straight after the expected result. No two results of a check read alike.
- Only tested: which results a check offers, and that choosing one saves that one.

**A check is accepted only if the auditor ticked it for that very result, and an Essential check never is.** The result is the one that's chosen from the list. So a tick stays when the note changes, even a note that replaces “Something else happens”.
- Proved: a check is accepted just when it can be reached, its answer is different and ticked, and the report doesn't give it as Essential. The function that changes an answer's result removes the tick, unless the result stays as it was.
- Only tested: that Compare uses that function, which checks have the checkbox, and that editing a note or a workaround keeps the tick.

**Every accepted check is still in the report, with what the client's version did.**
- Proved: each check that can be reached and is answered as different is in the report's data, as a difference or as accepted, and never both. The accepted ones are in the checks' order, each with its result, note and workaround. The Markdown has those straight after its title.
- Only tested: the section's heading and its place in the Markdown.

**A report with nothing accepted is just as before.**
- Only tested: the example, and a save of it from before there were ticks, give the Markdown that they gave then. For generated answers, a tick moves its difference to “Accepted”, and changes no other difference's steps or results, nor what's untested or to blame. If no tick counts, the Markdown is the same as with no ticks.

**Every word of a printed report can be read.** Nothing is printed over it or cuts it off. The sections keep their order, and a difference that fits on one page isn't split.
- Only tested: random reports of every pattern are printed to PDF by Chromium, on A4 and Letter with the default margins, and each character is read back. Their text is all in the Latin alphabet, and no real printer has been tried.

**A finished report on a list that no key opens always has an Essential difference.** A key that opens the list with no item focused counts as opening it only if it has a workaround, and “It needs a mouse” isn't ticked.

Any one of Enter, Space and Down Arrow will do to open a selection list, so each is Important. Once all three have been reached and failed, the report gives them as Essential and says why, unless one of them counts as opening it in that way. End and typing make no difference to that, and the other screens still call them Important.
- Proved: the rule holds for the ten patterns that have a list to open, whatever is accepted. Those three keys become Essential exactly as described, and can't then be accepted. No other difference's importance changes, and the most important come first.
- Only tested: the sentence that says why, and that equally important differences keep the order of the checks.

**The specimen fits the interview's answers.**
- Proved: in the interview's table, a pattern has a text field just when the control takes typing, and goes to other pages just when the control does. Unless the page warns that the answers conflict, it lets several items be chosen just when the control does.
- Only tested: narrowing the answers down to one of the table's patterns, and which answers get the warning.

**Three smaller rules are only tested,** in Chromium.
- The HTML tab's button only opens its list, and never submits a form that it's in.
- With forced colors on, each screen's text has a contrast of at least 4.5 to 1 in Chromium's light and dark themes, and Compare's current check has the system's highlight.
- A long name or item wraps inside the specimen, in a chip too. Only a text field scrolls its text.

## What to know before you rely on a report

- The expected keys follow the ARIA Authoring Practices from memory, and weren't checked against that guide's text. It has no pattern for a multi-select combobox, so that one is a judgment. So are the labels Essential, Important and Optional. A difference isn't by itself a failure of WCAG.
- A check is tried only from its own starting state. An autocomplete that only opens when it's typed in has “Enter chooses the item” untested, and Enter is tried by “Enter accepts a suggestion after typing”.
- The report gives the best steps that the answers now allow, which may not be those that the auditor pressed. So a later answer can add or remove a result's “after a workaround”.
- Any text is a workaround, even “None”, and it's taken to be by keyboard unless “It needs a mouse” is ticked. That can make a selection list's opening keys Important, and so acceptable, and a list that needs a mouse can then be reported with no differences.
- Accepted failures can leave Essential checks untested, under the green “There are none, apart from those accepted.” They're listed below it, but the Markdown doesn't give their importance.
- An accepted “Something else happens” stays accepted when its note is rewritten, though that note is its Actual.
- “Clear the answers” keeps the example's labels and its place, so the auditor's own report says “Where: The checkout page of an imaginary shop” until that's changed.
- “New audit” doesn't ask if only the interview has been answered, and “Clear this answer” takes its note, its workaround and its tick.
- A key that does its job but also scrolls the page is a difference, and blocks nothing.
- Changing an early answer sets aside the answers that depended on it, and changing it back restores them. Each pattern has its own answers.
- A text field suggests the items that begin with what's typed. So a client's field that matches anywhere in a label fails an Essential check, which leaves others untested, and the page doesn't give that rule. If no item begins with a digit or a cased letter, its checks type the first item's first character, which may need an input method.
- A menu or a list is checked for jumping by letter only if an item begins with a digit or a cased letter, and differently from the first item. Otherwise the report says that it wasn't checked, and doesn't count it as untested.
- Jumping to an item takes one letter at a time. A letter that's made with a dead key hasn't been tried.
- The letter to type is an item's own initial, which a faultless list or a keyboard may not answer to. Chromium's own select ignores the accent of “å”, and a plain “j” doesn't reach “ＪＲ” in the specimen. The checks of jumping are Optional.
- If new labels change the letter that a check types, or how many presses reach the last item, it's a new check. The earlier answer and its note come back with the earlier labels. Every other answer is kept under the new labels, though nobody tried it with them. Cutting the items to two drops the check of going on to the last item, even if it failed. There's no warning of any of this.
- A repeated label counts once, so a step such as “Press Down Arrow 2 times” falls short in a client's list that has repeats. The labels form says that a repeat counts once, but the report doesn't.
- Anything invisible at the start of an item is left out, and every kind of space is a plain one.
- Replay is slow on thousands of items. Going on to the last item took 8 s with 1,000 items, 56 s with 3,000 and over 6 minutes with 8,000, and Compare starts that replay by itself when it asks the check. Typing a note took 0.1 s a key with 3,000 items, and 0.4 s with 8,000.
- In print, a heading can end a page, with its first entry on the next.
- The HTML tab has no script. Until the developer's handles Enter, that key in a text field or on a checkbox can submit a form, as it does in any.

## The code

site/src/rules/ has the rules, with no vars or views. Begin with behavior.stet (what each key does), catalog.stet (the checks), grading.stet (what was reached), routes.stet (by which steps), importance.stet (what's Essential, and what's accepted), access.stet (the way in and out) and promises.stet (the report's rules, from end to end). In site/src/, saved.stet and bench.stet have the state, and the other files are views.

The scripts in test/ drive Chromium themselves, for what a page test can't do: printing onto sheets, forced colors, and the HTML tab's markup in a form. To run one alone, `stet build` and then, say, `SITE=site/tmp/site test/print_known_reports.mjs`.

The page uses Stet's look, icons, tabs, dialog, toasts, data table and code view. The specimen doesn't use widgets/menus or widgets/combobox, which keep their own state and so couldn't be replayed or proved against the checks. Nor does it use widgets/list_keys, whose typeahead depends on the time between keys, and whose arrows would be only a few lines of the function that's proved. extra/diff_view compares two versions of a text, which an expected and an actual result aren't.
