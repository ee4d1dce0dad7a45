import ./check { CheckId }
import ./grading { Observation, grade }
import ./interview { Answers }

test "a report with every kind of check is written out in full" {
  var audit = Audit {
    answers: Answers.typical_of(:listbox),
    name: "Size_1",
    item_lines: "S*\nS**",
    place: "Cart",
  }

  audit.observe(:listbox, CheckId { goal: :enters, key: :tab }, Observation { outcome: :same })
  for id in [CheckId { goal: :next, key: :down }, CheckId { goal: :to_last, key: :end }] {
    note = if id.key == :down { "It's a  <div>" } else { " " }
    audit.observe(:listbox, id, Observation { outcome: :nothing, note })
  }

  control = try audit.control()
  expect markdown_of(audit, Report(control, grade(control, audit.seen(:listbox)))) == """
    # Keyboard report: Size\\_1

    - **The client calls it:** dropdown
    - **What it is:** Listbox. {reason_for(:listbox)}
    - **Where:** Cart
    - **9 checks:** 1 same, 2 different, 3 untested, 3 not answered

    ## Differences

    ### 1. Fails: Down Arrow moves to the next item (Essential)

    1. Start afresh, with “S\\*” selected, and put the focus just before “Size\\_1”.
    2. Press Tab.
    3. Press Down Arrow.

    **Expected:** “S\\*\\*” is selected. Focus moves to “S\\*\\*”.

    **Actual:** Nothing happens.

    **Note:** It's a \\<div\\>

    It left 3 checks untested.

    ### 2. Fails: End moves to the last item (Optional)

    1. Start afresh, with “S\\*” selected, and put the focus just before “Size\\_1”.
    2. Press Tab.
    3. Press End.

    **Expected:** “S\\*\\*” is selected. Focus moves to “S\\*\\*”.

    **Actual:** Nothing happens.

    It left 3 checks untested.

    ## Untested

    - Up Arrow moves to the previous item. Couldn't be reached, because of differences 1 and 2.
    - Home moves to the first item. Couldn't be reached, because of differences 1 and 2.
    - Down Arrow stops at the last item. Couldn't be reached, because of differences 1 and 2.

    ## Not answered

    - Tab moves on past the control
    - Shift+Tab comes back to the control
    - Shift+Tab moves back out of the control

    ## Same

    - Tab moves to the control

    """
}
