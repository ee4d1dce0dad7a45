# What Control Is This Really

This page is for an accessibility auditor who meets something that the client calls a dropdown. It might be a menu, a selection list, a set of links, or one of nine other things, and each should answer the keyboard differently. The page finds out which it is and builds one that works, called the specimen. Then it reports where the client's version differs, with steps to reproduce each difference.

## Start it

You need Stet, and Node 22.15 or later. Run this, and open http://127.0.0.1:8080.

    stet run --watch

The page has no server, and your browser keeps one audit at a time. To see a finished one, choose “Open an example report”. To publish the page, run `stet release`, and put site/dist on a host that sends every path to index.html.

## Do an audit

Suppose that the client has a list of fruit, which Escape doesn't close.

1. In the **interview**, choose “Sets a value”, “No text field”, “One” and “Once it's opened”. The page says that this is a selection list.
2. Choose “Try the specimen”. You can use the **specimen** by keyboard, and read its checks and its HTML. Under “The client's labels”, name it Fruit, and give it the items Apple, Banana, Cherry and blueberry, one to a line.
3. Choose “Compare the client's version”. **Compare** gives you the keys of one check at a time, to press in the client's version. For “Escape closes the list without choosing”, answer “The list stays open.” and choose “Next check”. For each of the others, choose “The client's does the same”.
4. Choose “Read the report”. You can replay each difference in the specimen, print the **report**, copy it as Markdown, or download that as keyboard-report.md.

The Markdown has “**21 checks:** 20 same, 1 different, 0 untested, 0 not answered”, and this difference.

    ### 1. Fails: Escape closes the list without choosing (Important)

    1. Start afresh, with “Apple” selected, and put the focus just before “Fruit”.
    2. Press Tab.
    3. Press Enter.
    4. Press Down Arrow.
    5. Press Escape.

    **Expected:** “Apple” is still selected. The list closes. Focus moves to the control.

    **Actual:** The list stays open.

If a key fails, later steps go round it by keys that worked. Where none will do, you can give a workaround, or the checks beyond it are listed as untested. If a difference is harmless, you can tick “This is acceptable”.

## Limits

### These can make a report mislead

**What's expected may not be right for the client's control.**
- The expected keys follow the ARIA Authoring Practices from memory, and weren't checked against that guide's text. The multi-select combobox is a judgment, and so are the labels Essential, Important and Optional. A difference isn't by itself a failure of WCAG.
- A text field suggests the items that begin with what's typed. So a client's field that matches anywhere in a label fails an Essential check, which leaves others untested, and the page doesn't give that rule.
- A check is tried only from its own starting state. An autocomplete that only opens when it's typed in has “Enter chooses the item” untested, though another check tries Enter after typing.
- The letter to type is an item's own initial, which a faultless list or a keyboard may not answer to. Chromium's own select ignores the accent of “å”, and a plain “j” doesn't reach “ＪＲ” in the specimen. The checks of jumping are Optional.

**The labels may not be the ones that were tried.**
- New labels keep your answers, though nobody tried them with those labels. The exception is a check whose letter or number of presses changes, which is asked again. Cutting the items to two drops the check of going on to the last item, even if it failed. The page warns of none of this.
- A repeated label counts once, so a step such as “Press Down Arrow 2 times” falls short in a list that has repeats. The report doesn't say so.
- “Clear the answers” keeps the example's labels and its place, so your report says “Where: The checkout page of an imaginary shop” until you change that.

**Workarounds and ticks are taken on trust.**
- Any text is a workaround, even “None”, and it's taken to be by keyboard unless you tick “It needs a mouse”. So a selection list that needs a mouse can end up with no differences.
- Accepted failures can leave Essential checks untested, under the green “There are none, apart from those accepted.” They're listed below it, but the Markdown doesn't give their importance.
- An accepted “Something else happens” stays accepted when you rewrite its note, though that note is its Actual.
- The report gives the best steps that the answers now allow, which may not be those that you pressed. So a later answer can add or remove a result's “after a workaround”.

### Other limits

- Stet's pages are experimental. This one has been tried only in Chromium, and not with a screen reader, a real printer or a dead key.
- The Markdown has been through one CommonMark renderer, and none of GitHub's kind, which may keep the backslashes in an address.
- In print, a heading can end a page, with its first entry on the next.
- Jumping to an item takes one letter at a time.
- Thousands of items are slow. Replaying the way to the last item took 8 s with 1,000 items, 56 s with 3,000 and over 6 minutes with 8,000, and Compare starts that replay by itself. Typing a note took 0.1 s a key with 3,000 items, and 0.4 s with 8,000.
- The HTML tab has no script. Until the developer's script handles Enter, that key in a text field or on a checkbox can submit a form.

## How an audit works

### Answers and labels

- Each pattern has its own answers. An answer counts only while its check can be reached, so changing an early one sets later ones aside, and changing it back restores them. An answer that new labels set aside comes back with the earlier labels.
- A key that does its job but also scrolls the page is a difference, and blocks nothing.
- “Clear this answer” takes its note, its workaround and its tick. “New audit” doesn't ask first if only the interview has been answered.
- If the interview's answers conflict, there's a warning, which the report repeats.
- If the save can't be read, the page starts blank, and says so until something is changed.
- Anything invisible at the start of an item is left out, and every kind of space is a plain one.
- A menu or a list is checked for jumping by letter only if an item begins with a digit or a cased letter, and differently from the first item. Otherwise the report says that this wasn't checked, and doesn't count it as untested. A text field with no such initial is given its first item's first character, which may need an input method.

### Workarounds

A workaround says what to do next, after a failed key, to bring the client's version to the expected result. The failure is still reported, but other checks can be reached through it.

- It's saved with the answer, and its spaces are tidied as a note's are. It counts for nothing if it's blank, or while its answer is the same, only scrolls or can't be reached.
- Steps take the way with the fewest mouse workarounds, then the fewest workarounds, then the fewest steps, then the earlier check where they first differ.
- The numbered steps and Replay have only the specimen's keys, and a workaround goes on a line under its step. The report marks and counts the results that needed one.

### Accepted differences

An Important or Optional check that's answered as different, even by scrolling, can be ticked as acceptable. The report then lists it under “Accepted”, with no number or steps. With none accepted, it has neither that section nor its count.

- The tick is saved with the answer. It goes when another result is chosen, and stays when the note or the workaround is edited.
- Accepting a failure doesn't make its key work. Steps still go round it, or past it on a line with no number. A check that it keeps out of reach is still untested, and names it by its title.
- Only the screen and the printout say that there are no differences. The Markdown just has the counts.

### A selection list's opening keys

Any one of Enter, Space and Down Arrow will do to open a selection list, so each is Important. Once all three have been reached and failed, the report gives them as Essential and says why. Their ticks are then kept but count for nothing, and Compare says so, though it still calls them Important. End and typing make no difference to this.

There's one exception. The three stay Important if one of them opens the list with no item focused, and has a workaround that needs no mouse.

## What is proved, and what is only tested

The rules in bold must always hold. The proofs are about the specimen's behavior, the report's data and the Markdown's paragraphs. They hold for all twelve patterns, any two or more labels and any answers. Pressing a key and listing the checks are proved never to panic, and the other proofs say nothing about a call that panics or never ends.

Every rule also relies on these parts, which are only tested.
- The page itself is only tested. That covers all that's drawn or printed, each field and button, saving, Replay, and the live specimen's markup and focus.
- The words of each step, title and result are only tested, and so is reading the labels, notes and workarounds that were typed.
- The Markdown's headings, its lists of other checks, and its joining and escaping are only tested. So are the counts, wherever they're shown.

**Every reported key sequence produces the stated expected result in the specimen.** It's proved that a difference's steps end in the state that its check expects. The report is proved to have every difference that can be reached and no others, and the Markdown to have all their steps in order. Two steps that read alike are proved to press the same key as many times. It's only tested that the “Expected” sentences describe that state, by following every check of every pattern from the screen and from the Markdown.

**A check that couldn't be reached because of an earlier failure is listed as untested.** It's proved that a check is untested exactly when every way to it goes through a reached failure with no workaround, and that the report's data has every such check. Each is proved to blame at least one failure, and just those that would have led to it. It's also proved that once there's nothing left to ask, every check is answered or untested. The sentence that names the failures is only tested.

**The specimen can always be entered and left by keyboard alone.** It's proved that Tab or Shift+Tab goes in from either side. Whatever came first, repeating either key is proved to get out, in at most one press more than there are items. It's also proved that the focus is never on a hidden item, and that the specimen leaves those keys to the browser only when they go outward from the buttons on each side. It's only tested that the browser's focus follows, and that the focused item is scrolled into sight.

**Steps never go through a failed key without giving its workaround there, and use none where keys that worked would do.** That's proved, in the Markdown too, and so is that no other step has a line and that a difference gives its own workaround. It's proved that a workaround counts just when it isn't blank and its key failed, and that the steps take the best way. Finding a check's workaround among the saved answers is only tested. So are breaking a tie between ways, the words “(difference 2)” and “by mouse”, and marking the results that needed a workaround.

**Each difference gives the result that you chose and the note that you wrote.** The exception is “Something else happens”, which its note replaces. The rule is proved of the report's data and of the Markdown, and no two results of a check can read alike. It's only tested which results a check offers, and that choosing one saves that one.

**A check is accepted only if you ticked it for that very result, and an Essential check never is.** It's proved that a check is accepted just when it can be reached, its answer is different and ticked, and the report doesn't give it as Essential. The function that changes a result is proved to remove the tick. It's only tested that Compare uses that function, offers the checkbox where it should, and keeps the tick through other edits.

**Every accepted check is still in the report, with what the client's version did.** It's proved that each reached check that differs is a difference or accepted, and never both. The accepted ones are proved to keep the checks' order, each with its result, note and workaround, in the Markdown too. It's only tested that a tick changes no other difference's steps or results, nor what's untested or to blame.

**A finished report on a list that no key opens always has an Essential difference.** That's proved for the ten patterns that have a list to open, whatever is ticked. It's also proved that the [opening keys](#a-selection-lists-opening-keys) become Essential just as described, that nothing else changes in importance, and that the most important differences come first. The sentence that says why is only tested, and so is that equals keep the checks' order.

**Each pattern has its own fixed checks, and an answer counts for just one.** It's proved that a control has just the checks in checklist.stet, each as important as it says there. The labels can rule out only jumping by letter, and going on to the last of just two items. It's proved that giving an answer changes no other, and that under new labels it stands for the same key, pressed as many times. Which initials can be typed, and which items they match, is only tested.

**The specimen fits the interview's answers.** In the interview's table, it's proved that a pattern has a text field, and goes to other pages, just when the control does. Unless the page warns of a conflict, the same is proved of choosing several items. Narrowing the answers to one pattern is only tested, and so is which answers get the warning.

**A report never has one of the example's answers without saying that it began as the example.** Every screen says so too, until “Clear the answers” removes every answer. The exception is an audit that was last saved before the page had this notice. It's proved that the example is marked, that giving or clearing an answer keeps the mark, and that a marked audit's Markdown has the notice. “Clear the answers” is proved to remove the mark and every pattern's answers, and nothing else. It's only tested that nothing else removes the mark.

**A report never uses a sample name or sample items without saying so.** They stand in for a blank name, or for fewer than two different items. A label that you typed is yours, even if it's the same as the sample. It's proved that the notice and the Markdown's “Labels” line mention just the labels that you didn't type, and that there's no notice if you typed both. It's only tested that Compare and the report show it, and that the Markdown has no such line without it.

These last rules are only tested, in Chromium.
- **Every word of a printed report can be read.** Its sections keep their order, and a difference that fits on one page isn't split. The tests print random reports in the Latin alphabet to PDF, on A4 and Letter with the default margins.
- **With forced colors on, each screen's text has a contrast of at least 4.5 to 1,** and Compare's current check has the system's highlight.
- **A long name or item wraps inside the specimen,** in a chip too. Only a text field scrolls its text.
- **The HTML tab's button only opens its list,** and never submits a form that it's in.

## The code

Run `stet prove` to prove the claims, and `stet test --scripts` to run all the tests, some of which need Chromium.

The rules are in site/src/rules/, which has no vars or views. These are the main files, in an order in which each can be read without the later ones.

| File | What it says |
|-|-|
| behavior.stet, access.stet | What each key does, and that there's always a way in and out |
| checklist.stet, catalog.stet | Which checks each pattern should have, and the checks themselves |
| observation.stet, audit.stet | What's saved |
| workarounds.stet, routes.stet | Which checks can be got past, and the best way through them |
| graded.stet, importance.stet | A check's status, when a tick counts, and when a list is shut |
| grading.stet, blame.stet | What was reached, and which failures kept the rest out of reach |
| wording.stet, notices.stet | The words of steps, results and notices |
| report.stet, markdown.stet | The report as data, and as text |
| promises.stet | The report's rules, proved from end to end |

To change a check, change catalog.stet, checklist.stet and golden/checks.txt, which are kept apart so that each checks the others.

In site/src/, saved.stet and bench.stet have the state, and the other .stet files are views. The print layout is at the end of site/style.css. The tests share helpers.tests, titles.tests and rules/fixtures.tests, and read the Markdown back with rules/reader.tests.

The scripts in test/ drive Chromium themselves, to try printing onto sheets, forced colors, and the HTML tab's markup in a form. To run one alone, run `stet build` and then, say, `SITE=site/tmp/site test/print_known_reports.mjs`.

The page uses Stet's look, icons, tabs, dialog, toasts, data table and code view. The specimen doesn't use widgets/menus or widgets/combobox, which keep their own state and so couldn't be replayed or proved against the checks. Nor does it use widgets/list_keys, whose typeahead depends on the time between keys. extra/diff_view compares two versions of a text, which an expected and an actual result aren't.
