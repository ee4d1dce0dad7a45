# Keyboard report: Delivery

This began as the example, so its answers may be imaginary.

- **The client calls it:** dropdown
- **What it is:** Selection list. It holds one value from a fixed list, as a native select does. In ARIA that's a select-only combobox.
- **Where:** The checkout page of an imaginary shop
- **21 checks:** 15 same, 5 different, 1 untested, 0 not answered

## Differences

### 1. Fails: Enter chooses the item (Essential)

1. Start afresh, with “Standard” selected, and put the focus just before “Delivery”.
2. Press Tab.
3. Press Space.
4. Press Down Arrow.
5. Press Enter.

**Expected:** “Express” is selected. The list closes. Focus moves to the control.

**Actual:** Focus disappears, or jumps to the top of the page.

**Note:** The list is removed while it has the focus.

It left 1 check untested.

### 2. Fails: Enter opens the list (Important)

1. Start afresh, with “Standard” selected, and put the focus just before “Delivery”.
2. Press Tab.
3. Press Enter.

**Expected:** The list opens. Focus moves to “Standard”.

**Actual:** Enter places the order.

Space does work here.

### 3. Fails: Down Arrow opens the list (Important)

1. Start afresh, with “Standard” selected, and put the focus just before “Delivery”.
2. Press Tab.
3. Press Down Arrow.

**Expected:** The list opens. Focus moves to “Standard”.

**Actual:** It does all that, but the page scrolls too.

Space does work here.

### 4. Fails: Space chooses the item (Important)

1. Start afresh, with “Standard” selected, and put the focus just before “Delivery”.
2. Press Tab.
3. Press Space.
4. Press Down Arrow.
5. Press Space.

**Expected:** “Express” is selected. The list closes. Focus moves to the control.

**Actual:** Focus disappears, or jumps to the top of the page.

**Note:** The list is removed while it has the focus.

It left 1 check untested.

### 5. Fails: Escape closes the list without choosing (Important)

1. Start afresh, with “Standard” selected, and put the focus just before “Delivery”.
2. Press Tab.
3. Press Space.
4. Press Down Arrow.
5. Press Escape.

**Expected:** “Standard” is still selected. The list closes. Focus moves to the control.

**Actual:** The list stays open.

**Note:** Only a click outside closes it.

## Untested

- Down Arrow reopens the list at the chosen item. Couldn't be reached, because of differences 1 and 4.

## Same

- Tab moves to the control
- Tab moves on past the control
- Shift+Tab comes back to the control
- Shift+Tab moves back out of the control
- Space opens the list
- End opens the list at its last item
- Typing “n” opens the list at a matching item
- Down Arrow moves to the next item
- Up Arrow moves to the previous item
- Down Arrow goes on through to the last item
- End moves to the last item
- Home moves to the first item
- Typing “n” jumps to a matching item
- Down Arrow stops at the last item
- Tab chooses the item and moves on
