Every pattern's checks, for the items Apple, Banana, Cherry and blueberry. A line has a check's
importance, its title, where it begins and what's expected. catalog.tests holds the page to them.

# Menu of commands
Essential | Tab moves to the control | Just before the control | Focus moves to the button.
Essential | Tab moves on past the control | On the button | Focus moves to whatever comes after the control.
Essential | Shift+Tab comes back to the control | Just after the control | Focus moves to the button.
Essential | Shift+Tab moves back out of the control | On the button | Focus moves to whatever comes before the control.
Essential | Enter opens the list at its first item | On the button | The menu opens. Focus moves to “Apple”.
Important | Space opens the list at its first item | On the button | The menu opens. Focus moves to “Apple”.
Optional | Down Arrow opens the list at its first item | On the button | The menu opens. Focus moves to “Apple”.
Optional | Up Arrow opens the list at its last item | On the button | The menu opens. Focus moves to “blueberry”.
Essential | Down Arrow moves to the next item | On “Apple” | Focus moves to “Banana”.
Important | Up Arrow moves to the previous item | On “Banana” | Focus moves to “Apple”.
Essential | Down Arrow goes on through to the last item | On “Banana” | Focus moves to “blueberry”.
Optional | Down Arrow wraps round to the first item | On “blueberry” | Focus moves to “Apple”.
Optional | Up Arrow wraps round to the last item | On “Apple” | Focus moves to “blueberry”.
Optional | End moves to the last item | On “Apple” | Focus moves to “blueberry”.
Optional | Home moves to the first item | On “blueberry” | Focus moves to “Apple”.
Optional | Typing “c” jumps to a matching item | On “Apple” | Focus moves to “Cherry”.
Essential | Enter runs the command | On “Banana” | “Banana” runs. The menu closes. Focus moves to the button.
Optional | Space runs the command | On “Banana” | “Banana” runs. The menu closes. Focus moves to the button.
Important | Escape closes the list | On “Apple” | The menu closes. Focus moves to the button.
Essential | Tab leaves the open list | On “Apple” | The menu closes. Focus moves to whatever comes after the control.

# Menu with one setting
Essential | Tab moves to the control | Just before the control | Focus moves to the button.
Essential | Tab moves on past the control | On the button | Focus moves to whatever comes after the control.
Essential | Shift+Tab comes back to the control | Just after the control | Focus moves to the button.
Essential | Shift+Tab moves back out of the control | On the button | Focus moves to whatever comes before the control.
Essential | Enter opens the list at its first item | On the button | The menu opens. Focus moves to “Apple”.
Important | Space opens the list at its first item | On the button | The menu opens. Focus moves to “Apple”.
Optional | Down Arrow opens the list at its first item | On the button | The menu opens. Focus moves to “Apple”.
Optional | Up Arrow opens the list at its last item | On the button | The menu opens. Focus moves to “blueberry”.
Essential | Down Arrow moves to the next item | On “Apple” | Focus moves to “Banana”.
Important | Up Arrow moves to the previous item | On “Banana” | Focus moves to “Apple”.
Essential | Down Arrow goes on through to the last item | On “Banana” | Focus moves to “blueberry”.
Optional | Down Arrow wraps round to the first item | On “blueberry” | Focus moves to “Apple”.
Optional | Up Arrow wraps round to the last item | On “Apple” | Focus moves to “blueberry”.
Optional | End moves to the last item | On “Apple” | Focus moves to “blueberry”.
Optional | Home moves to the first item | On “blueberry” | Focus moves to “Apple”.
Optional | Typing “c” jumps to a matching item | On “Apple” | Focus moves to “Cherry”.
Essential | Enter chooses the item | On “Banana” | “Banana” is checked. The menu closes. Focus moves to the button.
Optional | Space chooses the item | On “Banana” | “Banana” is checked. The menu stays open. Focus stays on “Banana”.
Important | Escape closes the list | On “Apple” | The menu closes. Focus moves to the button.
Essential | Tab leaves the open list | On “Apple” | The menu closes. Focus moves to whatever comes after the control.

# Menu of switches
Essential | Tab moves to the control | Just before the control | Focus moves to the button.
Essential | Tab moves on past the control | On the button | Focus moves to whatever comes after the control.
Essential | Shift+Tab comes back to the control | Just after the control | Focus moves to the button.
Essential | Shift+Tab moves back out of the control | On the button | Focus moves to whatever comes before the control.
Essential | Enter opens the list at its first item | On the button | The menu opens. Focus moves to “Apple”.
Important | Space opens the list at its first item | On the button | The menu opens. Focus moves to “Apple”.
Optional | Down Arrow opens the list at its first item | On the button | The menu opens. Focus moves to “Apple”.
Optional | Up Arrow opens the list at its last item | On the button | The menu opens. Focus moves to “blueberry”.
Essential | Down Arrow moves to the next item | On “Apple” | Focus moves to “Banana”.
Important | Up Arrow moves to the previous item | On “Banana” | Focus moves to “Apple”.
Essential | Down Arrow goes on through to the last item | On “Banana” | Focus moves to “blueberry”.
Optional | Down Arrow wraps round to the first item | On “blueberry” | Focus moves to “Apple”.
Optional | Up Arrow wraps round to the last item | On “Apple” | Focus moves to “blueberry”.
Optional | End moves to the last item | On “Apple” | Focus moves to “blueberry”.
Optional | Home moves to the first item | On “blueberry” | Focus moves to “Apple”.
Optional | Typing “c” jumps to a matching item | On “Apple” | Focus moves to “Cherry”.
Essential | Enter chooses the item | On “Banana” | “Banana” is checked. The menu closes. Focus moves to the button.
Optional | Space chooses the item | On “Banana” | “Banana” is checked. The menu stays open. Focus stays on “Banana”.
Important | Escape closes the list | On “Apple” | The menu closes. Focus moves to the button.
Essential | Tab leaves the open list | On “Apple” | The menu closes. Focus moves to whatever comes after the control.

# Set of links
Essential | Tab moves to the control | Just before the control | Focus moves to the button.
Essential | Tab moves on past the control | On the button | Focus moves to whatever comes after the control.
Essential | Shift+Tab comes back to the control | Just after the control | Focus moves to the button.
Essential | Shift+Tab moves back out of the control | On the button | Focus moves to whatever comes before the control.
Essential | Enter opens the list | On the button | The list opens. Focus stays on the button.
Important | Space opens the list | On the button | The list opens. Focus stays on the button.
Important | Enter closes the list | On the button, with the list open | The list closes. Focus stays on the button.
Essential | Tab moves into the list | On the button, with the list open | Focus moves to “Apple”.
Essential | Tab moves to the next item | On “Apple” | Focus moves to “Banana”.
Important | Shift+Tab moves to the previous item | On “Banana” | Focus moves to “Apple”.
Essential | Tab goes on through to the last item | On “Banana” | Focus moves to “blueberry”.
Essential | Enter goes to the item's page | On “Banana” | The page for “Banana” opens.
Important | Escape closes the list | On “Banana” | The list closes. Focus moves to the button.
Essential | Tab leaves the open list | On “blueberry” | The list closes. Focus moves to whatever comes after the control.

# Selection list
Essential | Tab moves to the control | Just before the control | Focus moves to the control.
Essential | Tab moves on past the control | On the control | Focus moves to whatever comes after the control.
Essential | Shift+Tab comes back to the control | Just after the control | Focus moves to the control.
Essential | Shift+Tab moves back out of the control | On the control | Focus moves to whatever comes before the control.
Important | Enter opens the list | On the control | The list opens. Focus moves to “Apple”.
Important | Space opens the list | On the control | The list opens. Focus moves to “Apple”.
Important | Down Arrow opens the list | On the control | The list opens. Focus moves to “Apple”.
Optional | End opens the list at its last item | On the control | The list opens. Focus moves to “blueberry”.
Optional | Typing “c” opens the list at a matching item | On the control | The list opens. Focus moves to “Cherry”.
Essential | Down Arrow moves to the next item | On “Apple” | Focus moves to “Banana”.
Important | Up Arrow moves to the previous item | On “Banana” | Focus moves to “Apple”.
Essential | Down Arrow goes on through to the last item | On “Banana” | Focus moves to “blueberry”.
Optional | End moves to the last item | On “Apple” | Focus moves to “blueberry”.
Optional | Home moves to the first item | On “blueberry” | Focus moves to “Apple”.
Optional | Typing “c” jumps to a matching item | On “Apple” | Focus moves to “Cherry”.
Optional | Down Arrow stops at the last item | On “blueberry” | Focus stays on “blueberry”.
Essential | Enter chooses the item | On “Banana” | “Banana” is selected. The list closes. Focus moves to the control.
Important | Space chooses the item | On “Banana” | “Banana” is selected. The list closes. Focus moves to the control.
Important | Down Arrow reopens the list at the chosen item | On the control, once “Banana” is selected | The list opens. Focus moves to “Banana”.
Important | Escape closes the list without choosing | On “Banana” | “Apple” is still selected. The list closes. Focus moves to the control.
Important | Tab chooses the item and moves on | On “Banana” | “Banana” is selected. The list closes. Focus moves to whatever comes after the control.

# Set of checkboxes
Essential | Tab moves to the control | Just before the control | Focus moves to the button.
Essential | Tab moves on past the control | On the button | Focus moves to whatever comes after the control.
Essential | Shift+Tab comes back to the control | Just after the control | Focus moves to the button.
Essential | Shift+Tab moves back out of the control | On the button | Focus moves to whatever comes before the control.
Essential | Enter opens the list | On the button | The list opens. Focus stays on the button.
Important | Space opens the list | On the button | The list opens. Focus stays on the button.
Important | Enter closes the list | On the button, with the list open | The list closes. Focus stays on the button.
Essential | Tab moves into the list | On the button, with the list open | Focus moves to “Apple”.
Essential | Tab moves to the next item | On “Apple” | Focus moves to “Banana”.
Important | Shift+Tab moves to the previous item | On “Banana” | Focus moves to “Apple”.
Essential | Tab goes on through to the last item | On “Banana” | Focus moves to “blueberry”.
Essential | Space chooses the item | On “Banana” | “Banana” is checked. The list stays open. Focus stays on “Banana”.
Essential | Space takes the choice back | On “Banana”, once “Banana” is checked | “Banana” is no longer checked. The list stays open. Focus stays on “Banana”.
Important | Escape closes the list | On “Banana” | The list closes. Focus moves to the button.
Essential | Tab leaves the open list | On “blueberry” | The list closes. Focus moves to whatever comes after the control.

# Listbox
Essential | Tab moves to the control | Just before the control | Focus moves to “Apple”.
Essential | Tab moves on past the control | On “Apple” | Focus moves to whatever comes after the control.
Essential | Shift+Tab comes back to the control | Just after the control | Focus moves to “Apple”.
Essential | Shift+Tab moves back out of the control | On “Apple” | Focus moves to whatever comes before the control.
Essential | Down Arrow moves to the next item | On “Apple” | “Banana” is selected. Focus moves to “Banana”.
Important | Up Arrow moves to the previous item | On “Banana” | “Apple” is selected. Focus moves to “Apple”.
Essential | Down Arrow goes on through to the last item | On “Banana” | “blueberry” is selected. Focus moves to “blueberry”.
Optional | End moves to the last item | On “Apple” | “blueberry” is selected. Focus moves to “blueberry”.
Optional | Home moves to the first item | On “blueberry” | “Apple” is selected. Focus moves to “Apple”.
Optional | Typing “c” jumps to a matching item | On “Apple” | “Cherry” is selected. Focus moves to “Cherry”.
Optional | Down Arrow stops at the last item | On “blueberry” | Focus stays on “blueberry”.

# Multi-select listbox
Essential | Tab moves to the control | Just before the control | Focus moves to “Apple”.
Essential | Tab moves on past the control | On “Apple” | Focus moves to whatever comes after the control.
Essential | Shift+Tab comes back to the control | Just after the control | Focus moves to “Apple”.
Essential | Shift+Tab moves back out of the control | On “Apple” | Focus moves to whatever comes before the control.
Essential | Down Arrow moves to the next item | On “Apple” | Focus moves to “Banana”.
Important | Up Arrow moves to the previous item | On “Banana” | Focus moves to “Apple”.
Essential | Down Arrow goes on through to the last item | On “Banana” | Focus moves to “blueberry”.
Optional | End moves to the last item | On “Apple” | Focus moves to “blueberry”.
Optional | Home moves to the first item | On “blueberry” | Focus moves to “Apple”.
Optional | Typing “c” jumps to a matching item | On “Apple” | Focus moves to “Cherry”.
Optional | Down Arrow stops at the last item | On “blueberry” | Focus stays on “blueberry”.
Essential | Space chooses the item | On “Banana” | “Banana” is selected. Focus stays on “Banana”.
Essential | Space takes the choice back | On “Banana”, once “Banana” is selected | “Banana” is no longer selected. Focus stays on “Banana”.

# Autocomplete field
Essential | Tab moves to the control | Just before the control | Focus moves to the text field.
Essential | Tab moves on past the control | On the text field | Focus moves to whatever comes after the control.
Essential | Shift+Tab comes back to the control | Just after the control | Focus moves to the text field.
Essential | Shift+Tab moves back out of the control | On the text field | Focus moves to whatever comes before the control.
Essential | Typing “c” suggests the matching items | On the text field | The field holds “c”. The list opens. It suggests “Cherry”. Focus stays on the text field.
Essential | Down Arrow moves into the list | On the text field, with the list open, after typing “c” | The field holds “c”. Focus moves to “Cherry”.
Essential | Enter accepts a suggestion after typing | On “Cherry”, after typing “c” | The field holds “Cherry”. The list closes. Focus moves to the text field.
Important | Escape closes the list | On the text field, with the list open, after typing “c” | The field holds “c”. The list closes. Focus stays on the text field.
Optional | Escape clears the field | On the text field, after typing “c” | The field is empty. Focus stays on the text field.
Essential | Tab leaves the open list | On the text field, with the list open, after typing “c” | The field holds “c”. The list closes. Focus moves to whatever comes after the control.
Important | Down Arrow opens the list at its first item | On the text field | The list opens. Focus moves to “Apple”.
Optional | Up Arrow opens the list at its last item | On the text field | The list opens. Focus moves to “blueberry”.
Essential | Down Arrow moves to the next item | On “Apple” | Focus moves to “Banana”.
Important | Up Arrow moves to the previous item | On “Banana” | Focus moves to “Apple”.
Essential | Down Arrow goes on through to the last item | On “Banana” | Focus moves to “blueberry”.
Optional | Down Arrow wraps round to the first item | On “blueberry” | Focus moves to “Apple”.
Optional | Up Arrow wraps round to the last item | On “Apple” | Focus moves to “blueberry”.
Essential | Enter chooses the item | On “Banana” | The field holds “Banana”. The list closes. Focus moves to the text field.
Important | Escape closes the list without choosing | On “Banana” | Nothing is chosen. The list closes. Focus moves to the text field.

# Multi-select combobox
Essential | Tab moves to the control | Just before the control | Focus moves to the text field.
Essential | Tab moves on past the control | On the text field | Focus moves to whatever comes after the control.
Essential | Shift+Tab comes back to the control | Just after the control | Focus moves to the text field.
Essential | Shift+Tab moves back out of the control | On the text field | Focus moves to whatever comes before the control.
Essential | Typing “c” suggests the matching items | On the text field | The field holds “c”. The list opens. It suggests “Cherry”. Focus stays on the text field.
Essential | Down Arrow moves into the list | On the text field, with the list open, after typing “c” | The field holds “c”. Focus moves to “Cherry”.
Essential | Enter accepts a suggestion after typing | On “Cherry”, after typing “c” | “Cherry” is selected. The field is empty. The list stays open. Focus stays on “Cherry”.
Important | Escape closes the list | On the text field, with the list open, after typing “c” | The field holds “c”. The list closes. Focus stays on the text field.
Optional | Escape clears the field | On the text field, after typing “c” | The field is empty. Focus stays on the text field.
Essential | Tab leaves the open list | On the text field, with the list open, after typing “c” | The field holds “c”. The list closes. Focus moves to whatever comes after the control.
Important | Down Arrow opens the list at its first item | On the text field | The list opens. Focus moves to “Apple”.
Optional | Up Arrow opens the list at its last item | On the text field | The list opens. Focus moves to “blueberry”.
Essential | Down Arrow moves to the next item | On “Apple” | Focus moves to “Banana”.
Important | Up Arrow moves to the previous item | On “Banana” | Focus moves to “Apple”.
Essential | Down Arrow goes on through to the last item | On “Banana” | Focus moves to “blueberry”.
Optional | Down Arrow wraps round to the first item | On “blueberry” | Focus moves to “Apple”.
Optional | Up Arrow wraps round to the last item | On “Apple” | Focus moves to “blueberry”.
Essential | Enter chooses the item | On “Banana” | “Banana” is selected. The list stays open. Focus stays on “Banana”.
Important | Enter takes the choice back | On “Banana”, once “Banana” is selected | “Banana” is no longer selected. The list stays open. Focus stays on “Banana”.
Important | Escape closes the list without choosing | On “Banana” | Nothing is chosen. The list closes. Focus moves to the text field.

# Command search
Essential | Tab moves to the control | Just before the control | Focus moves to the text field.
Essential | Tab moves on past the control | On the text field | Focus moves to whatever comes after the control.
Essential | Shift+Tab comes back to the control | Just after the control | Focus moves to the text field.
Essential | Shift+Tab moves back out of the control | On the text field | Focus moves to whatever comes before the control.
Essential | Typing “c” suggests the matching items | On the text field | The field holds “c”. The list opens. It suggests “Cherry”. Focus stays on the text field.
Essential | Down Arrow moves into the list | On the text field, with the list open, after typing “c” | The field holds “c”. Focus moves to “Cherry”.
Essential | Enter accepts a suggestion after typing | On “Cherry”, after typing “c” | “Cherry” runs. The field is empty. The list closes. Focus moves to the text field.
Important | Escape closes the list | On the text field, with the list open, after typing “c” | The field holds “c”. The list closes. Focus stays on the text field.
Optional | Escape clears the field | On the text field, after typing “c” | The field is empty. Focus stays on the text field.
Essential | Tab leaves the open list | On the text field, with the list open, after typing “c” | The field holds “c”. The list closes. Focus moves to whatever comes after the control.
Important | Down Arrow opens the list at its first item | On the text field | The list opens. Focus moves to “Apple”.
Optional | Up Arrow opens the list at its last item | On the text field | The list opens. Focus moves to “blueberry”.
Essential | Down Arrow moves to the next item | On “Apple” | Focus moves to “Banana”.
Important | Up Arrow moves to the previous item | On “Banana” | Focus moves to “Apple”.
Essential | Down Arrow goes on through to the last item | On “Banana” | Focus moves to “blueberry”.
Optional | Down Arrow wraps round to the first item | On “blueberry” | Focus moves to “Apple”.
Optional | Up Arrow wraps round to the last item | On “Apple” | Focus moves to “blueberry”.
Essential | Enter runs the command | On “Banana” | “Banana” runs. The list closes. Focus moves to the text field.
Important | Escape closes the list without choosing | On “Banana” | Nothing is chosen. The list closes. Focus moves to the text field.

# Page search
Essential | Tab moves to the control | Just before the control | Focus moves to the text field.
Essential | Tab moves on past the control | On the text field | Focus moves to whatever comes after the control.
Essential | Shift+Tab comes back to the control | Just after the control | Focus moves to the text field.
Essential | Shift+Tab moves back out of the control | On the text field | Focus moves to whatever comes before the control.
Essential | Typing “c” suggests the matching items | On the text field | The field holds “c”. The list opens. It suggests “Cherry”. Focus stays on the text field.
Essential | Down Arrow moves into the list | On the text field, with the list open, after typing “c” | The field holds “c”. Focus moves to “Cherry”.
Essential | Enter accepts a suggestion after typing | On “Cherry”, after typing “c” | The page for “Cherry” opens.
Important | Escape closes the list | On the text field, with the list open, after typing “c” | The field holds “c”. The list closes. Focus stays on the text field.
Optional | Escape clears the field | On the text field, after typing “c” | The field is empty. Focus stays on the text field.
Essential | Tab leaves the open list | On the text field, with the list open, after typing “c” | The field holds “c”. The list closes. Focus moves to whatever comes after the control.
Important | Down Arrow opens the list at its first item | On the text field | The list opens. Focus moves to “Apple”.
Optional | Up Arrow opens the list at its last item | On the text field | The list opens. Focus moves to “blueberry”.
Essential | Down Arrow moves to the next item | On “Apple” | Focus moves to “Banana”.
Important | Up Arrow moves to the previous item | On “Banana” | Focus moves to “Apple”.
Essential | Down Arrow goes on through to the last item | On “Banana” | Focus moves to “blueberry”.
Optional | Down Arrow wraps round to the first item | On “blueberry” | Focus moves to “Apple”.
Optional | Up Arrow wraps round to the last item | On “Apple” | Focus moves to “blueberry”.
Essential | Enter goes to the item's page | On “Banana” | The page for “Banana” opens.
Important | Escape closes the list without choosing | On “Banana” | Nothing is chosen. The list closes. Focus moves to the text field.
