# What Control Is This Really

The client calls it a dropdown. It might be a menu, a selection list, a set of links, or one of nine other things, and each should answer the keyboard differently. This page finds out which it is, builds one that works, and reports where the client's version differs.

1. **Interview.** Say what activating an item does, whether it takes typing, and how many things can be chosen. Twelve patterns narrow down to one. If the answers conflict there's a warning, which the report repeats.
2. **Specimen.** Try a working example by keyboard, beside its checks and its HTML. Give it the client's labels, and every step will use them.
3. **Compare.** For each check, press the same keys in the client's version and say what happened. If a key fails, later steps go round it by keys that worked, or else past it by a workaround that you give. Tick a harmless difference as acceptable.
4. **Report.** Each difference has steps to reproduce it, which you can replay in the specimen. Copy the report as Markdown, download it or print it.

"Open an example report", on the first screen, shows a finished one. An audit that began as the example says so, on every screen and in its report, until "Clear the answers" removes every answer, note and workaround. There's no server: the browser keeps one audit at a time. If that can't be read, the page starts blank, and says so until something is changed.

It's written in Stet, whose pages are experimental. It has been tried only in Chromium, and not with a screen reader.

    stet run --watch    # serves it at http://127.0.0.1:8080, and needs Node 22.15 or later
    stet prove          # proves the claims
    stet test           # runs the tests, some of them in Chromium
    stet release        # writes the site to site/dist, for a host that sends every path to index.html

## Workarounds

A failed check can be given a workaround: what to do next, after the failed key, to bring the client's version to the expected result. The page can't tell whether a workaround works.

- It's saved with the answer, and tidied as a note is. A blank one is none. While its answer is the same, only scrolls or can't be reached, it's kept but counts for nothing.
- The failure stays a difference, unless it's accepted, but other checks can be reached through it. A check is untested just when every way to it goes through a reached failure without a workaround, and only those are blamed.
- Steps take the way with the fewest mouse workarounds, then the fewest workarounds, then the fewest steps, then the earlier check where they first differ.
- The numbered steps and Replay are the specimen's keys alone. A step that's got past by a workaround has it on a line underneath, and the report marks and counts the results that needed one.
- A selection list's three opening keys stay Important, though all fail, if one of them opens the list without focusing an item, and has a workaround that needs no mouse.

## Accepted differences

An Important or Optional check that's answered as different, even by scrolling, can be ticked “This is acceptable”. It's then no longer a difference, and the report lists it under “Accepted”, with no number or steps. With none accepted, the report has neither that section nor its count.

- The tick is saved with the answer. It goes when another result is chosen or the answer is cleared, and stays when the note or the workaround is edited. While its check can't be reached, it's kept but counts for nothing.
- An Essential check is never accepted. That includes a selection list's three opening keys while the report gives them as Essential, since a list that no key opens always has an Essential difference. Their ticks are kept, and Compare says why they don't count.
- Accepting a failure doesn't make its key work. Steps still go round it, or past it by its workaround, on a line with no number. A check that it keeps out of reach is still untested, and names it by its title.
- The Markdown has never said that there are no differences, so “There are none, apart from those accepted.” is only on screen and in print.

## The rules that it keeps

The specimen is a pure function from a state and a key to the next state, and the page only draws that state. The proofs are about that function and the report's data, for all twelve patterns, any two or more labels and any answers. No proof covers a view or a handler, so it's only tested that the page passes these functions the right values and draws what they return. Pressing a key and listing the checks are proved never to panic. The other proofs say nothing about a call that panics or never ends.

**Every reported key sequence produces the stated expected result in the specimen.**
- Proved: each check's key leads to the state that's written down for it. A reached check's steps, pressed from the start, end in that state, and get there only by keys that the auditor saw work or gave a workaround for. The report has every difference that was reached, with those steps unless it's accepted, and no difference that the auditor didn't give.
- Proved: the Markdown's paragraphs have each difference's steps, all of them and in order. Two steps that read alike press the same key as many times, so their words can't lose a count or a letter.
- Only tested: that a step names the right key, the sentences that describe a state, joining and escaping the Markdown, the Replay buttons, and the live specimen's markup and focus. One test reads every check of every pattern off the screen in Chromium, and another out of the copied Markdown in a simulated browser. Each presses the keys, and holds the specimen to every sentence. The Markdown's steps are also performed on the function, with generated labels and failures. The tests read it with their own small reader. It has been through one CommonMark renderer by hand, and none of GitHub's kind, which may keep the backslashes in an address that it turns into a link.

**Steps never go through a failed key without giving the auditor's workaround there, and use none where keys that worked would do.**
- Proved: in the report's data, each failed step before the last has a line that ends with the auditor's workaround, and no other step has a line. A difference has its own workaround too, and the Markdown's paragraphs have all of these in their places. A workaround counts just when it isn't blank and its key failed.
- Proved: a check that keys which worked can reach is reached by those alone. No other way to a check is better than its steps, going by mouse workarounds, then workarounds, then steps.
- Proved: the line is made with the number of that step's own difference, and has no number only if that step is accepted. Its wording, with the number in it, is only tested.
- Only tested: that a tie goes to the earlier check, by a slow model that lists every way to every check. So are tidying, the two fields and saving them, the lines as Compare and the report draw them, the label “by mouse”, and marking and counting the results that needed a workaround.

**A check that couldn't be reached because of an earlier failure is listed as untested.**
- Proved: a check is untested exactly when every route of checks to it goes through one that was reached, failed and has no workaround. It counts as the same, different or accepted only if it can be reached by keys that worked or have a workaround, and then by the auditor's own answer. Grading drops no check, and the report has every untested one.
- Proved: each untested check has a failure earlier in the list to blame, so a faultless control leaves nothing untested. The report blames just those failures without a workaround that would have led to it, whether they're differences or accepted, and always at least one. Once there's nothing left to ask, every check is either answered or untested.
- Only tested: the sentence that gives those numbers and titles, the untested list as it's drawn and as Markdown, and the counts.

**The specimen can always be entered and left by keyboard alone.**
- Proved: Tab from before it, or Shift+Tab from after it, goes in. Whatever keys, clicks or typing came first, repeating either key gets out on its own side, in at most one press more than there are items. The specimen's focus is never on an item that's closed away or filtered out. The buttons on each side leave the outward key to the browser, and the specimen takes every other Tab and Shift+Tab.
- Only tested: that the browser's focus follows the specimen's, and that the focused item is scrolled into sight. Going in and out, and the scrolling, are tried in Chromium for every pattern. Other tests try each key on the control and in its list, random keys, clicks and replays, and tabbing through each whole screen.

**Each pattern has its own fixed checks, and an answer counts for just one.**
- Proved: a control has just the checks in site/src/rules/checklist.stet, each as important as it says there. Going on to the last item is left out only if there are two items, and jumping by a letter only if no item after the first can be found by its initial. A text field has its checks of typing unless every label is empty, and an item that the auditor gives is never empty. No two checks of a control share an id. An id stands for the same key, pressed as many times, under any labels. Recording an answer changes no other, in that pattern or another.
- Only tested: tidying the labels, which initials can be typed and which items they match, and that a check's title fits where it begins and ends. site/src/rules/golden/checks.txt has every check in words, for one set of labels. To change a check, change the catalog, the checklist and that file.

**A report never has one of the example's answers without saying that it began as the example.** The exception is an audit that was last saved by a build from before this notice, which doesn't record how it began.
- Proved: the example is marked as one, giving or clearing one answer keeps the mark, and "Clear the answers" leaves no answer in any pattern and changes nothing else but the mark. The Markdown of a marked audit has the notice as a paragraph.
- Only tested: that nothing else removes the mark, by random runs of edits and reloads, and the notice on screen and in print.

**Each difference gives the result that the auditor chose and the note that they wrote.** Only “Something else happens” gives way to its note.
- Proved: that's so from the saved answers to the report's data, and the Markdown's paragraphs have both, straight after the expected result. No two results of a check read alike.
- Only tested: which results a check offers, which sentence each has, that tidying a note changes only its spaces, that choosing a result saves that one, and the difference as it's drawn. Every kind of answer is given on screen, with a note and without, and read back from the report and the Markdown.

**A check is accepted only if the auditor ticked it for that very result, and an Essential check never is.**
- Proved: a check is accepted just when it can be reached, its saved answer is ticked and isn't the same, and the report doesn't give it as Essential. The function that changes an answer's result keeps the tick just if the result is the one that it had, and changes nothing else.
- Only tested: that Compare changes a result by that function, which checks have the checkbox, saving the tick, and that editing a note or a workaround keeps it.

**Every accepted check is still in the report, with what the client's version did.**
- Proved: each check that was reached and answered as different is in the report's data as a difference or as accepted, and never both. The accepted ones are in the checks' order, each with the auditor's result, note and workaround as a difference has them. The Markdown's paragraphs have those straight after its title.
- Only tested: the section on screen and in print, its heading and place in the Markdown, each title and its “after a workaround”, the counts, the word “Accepted” in the two lists, and “There are none, apart from those accepted.”

**A report with nothing accepted is just as before.**
- Only tested: the example, and a save of it from before there were ticks, give the Markdown that that build wrote. For generated answers, ticks move their differences to “Accepted” and change no other difference's steps or results, nor what's untested or to blame. If none counts, the Markdown is the same as with no ticks.

**A finished report on a list that no key opens always has an Essential difference.** Any one of Enter, Space and Down Arrow will do to open a selection list, so each is Important. Once all three have been reached and failed, the report gives them as Essential and says why, unless one of them opens the list with no item focused and has a workaround that needs no mouse. End and typing make no difference to that, and the other screens still call them Important.
- Proved: if every check is answered or untested, and no key was seen to open the list, a difference is Essential, whatever is ticked. A key that leaves no item focused counts as opening it only if it has a workaround that needs no mouse. That's for the ten patterns that have a list to open, unless every label is empty. Just those three differences are raised, and just then, and none of the three is then accepted. The differences are in order of the importance that's reported.
- Only tested: the sentence that says why, that equally important differences keep the order of the checks, and the importance that's shown in a card, the table and the Markdown.

The interview's table is proved to give a text field just when the control takes typing, and links just when it goes to other pages. Unless the page warns that the answers conflict, it also lets several items be chosen just when the control does. The rest of the interview, its warning in the report, the report's word that jumping wasn't checked, saving, the notice of an unreadable save, and the layout are only tested.

## What to know before you rely on a report

- The expected keys follow the ARIA Authoring Practices from memory, and weren't checked against that guide's text. It has no pattern for a multi-select combobox, so that one is a judgment. So are the labels Essential, Important and Optional. A difference isn't by itself a failure of WCAG.
- A check is tried only from its own starting state. An autocomplete that only opens when it's typed in has “Enter chooses the item” untested, and Enter is tried by “Enter accepts a suggestion after typing”.
- The report gives the best steps that the answers now allow, which may not be those that the auditor pressed. So a later answer can add or remove a result's “after a workaround”.
- “New audit” doesn't ask if only the interview has been answered, and “Clear this answer” takes its note, its workaround and its tick.
- A key that does its job but also scrolls the page is a difference, and blocks nothing.
- Changing an early answer sets aside the answers that depended on it, and changing it back restores them. Each pattern has its own answers.
- A text field suggests the items that begin with what's typed. If no item begins with a digit or a cased letter, its checks type the first item's first character, which may need an input method.
- A menu or a list is checked for jumping by letter only if an item begins with a digit or a cased letter, and differently from the first item. Otherwise the report says that it wasn't checked, and doesn't count it as untested.
- Jumping to an item takes one letter at a time. A letter that's made with a dead key hasn't been tried.
- If new labels change the letter that a check types, or how many presses reach the last item, it's a new check. The earlier answer and its note come back with the earlier labels.
- Anything invisible at the start of an item is left out, and every kind of space is a plain one.

## The code

site/src/rules/ has the rules, with no vars or views. Begin with behavior.stet (what each key does), catalog.stet (the checks), grading.stet (what was reached), routes.stet (by which steps), importance.stet (what's Essential, and what's accepted), access.stet (the way in and out) and promises.stet (the report's rules, from end to end). In site/src/, saved.stet and bench.stet have the state, and the other files are views.

The page uses Stet's look, icons, tabs, dialog, toasts, data table and code view. The specimen doesn't use widgets/menus or widgets/combobox, which keep their own state and so couldn't be replayed or proved against the checks. Nor does it use widgets/list_keys, whose typeahead depends on the time between keys, and whose arrows would be only a few lines of the function that's proved. extra/diff_view compares two versions of a text, which an expected and an actual result aren't.
