test "every pattern is a candidate before anything is answered" {
  expect Answers {}.candidates() == Pattern.all
  expect Answers {}.pattern() is none
}

test "each answer narrows the candidates" {
  var answers = Answers { purpose: :commands }
  expect answers.candidates() == [:action_menu, :radio_menu, :checkbox_menu, :command_search]
  answers.typing = :no_typing
  expect answers.candidates() == [:action_menu, :radio_menu, :checkbox_menu]
  answers.amount = :one
  expect answers.pattern() == :radio_menu
}

test "links are identified without asking how many can be chosen" {
  expect Answers { purpose: :navigates, typing: :no_typing }.pattern() == :links
}

test "a pattern's typical answers identify it, with no caveat" {
  pattern = each(Pattern.all)
  expect Answers.typical_of(pattern).pattern() == pattern
  expect Answers.typical_of(pattern).caveat() is none
}

test "answering every question that's asked settles it" {
  answers = Answers {
    purpose: each(Purpose.all),
    typing: each(Typing.all),
    amount: each(Amount.all),
  }

  expect (answers.pattern() is none) == answers.asks_showing()
  expect Answers { ..answers, showing: each(Showing.all) }.pattern() is not none
}

test "a verdict is the table's, whatever the questions that were skipped would have said" {
  (purpose, typing) = (each(Purpose.all), each(Typing.all))
  (amount, showing) = (each(Amount.all), each(Showing.all))
  var answers = Answers { purpose, typing, amount, showing }
  expect answers.pattern() == identify(purpose, typing, amount, showing)
  if each(true, false) { answers.purpose = none }
  if each(true, false) { answers.typing = none }
  if each(true, false) { answers.amount = none }
  if each(true, false) { answers.showing = none }
  expect answers.candidates().has(identify(purpose, typing, amount, showing))
}

test "answers that contradict each other get a caveat" {
  expect Answers { purpose: :navigates, amount: :several }.caveat() is not none
  expect Answers { purpose: :sets_value, amount: :nothing }.caveat() is not none
  expect Answers { purpose: :commands, typing: :takes_typing, amount: :one }.caveat() is not none
}
