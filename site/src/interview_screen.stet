// The first screen, which asks how the control behaves.
import icons { Icon }
import router
import ./app { Layout }
import ./lineup { Lineup }
import ./notices { Caveat }
import ./rules/example { example_audit }
import ./rules/interview { Amount, Answers, Purpose, Showing, Typing }
import ./rules/pattern { Pattern, reason_for }
import ./saved

live answers = saved.audit.answers

pub view InterviewScreen() at "/" in Layout {
  <title>"What Control Is This Really"</title>
  <div class="two-up">
    <div class="interview">
      <Introduction/>
      <Questions/>
    </div>
    <div class="follows stack">
      <Lineup candidates={@answers.candidates()}/>
      <div role="status">
        if @answers.pattern() is some(pattern) { <Verdict pattern={pattern}/> }
      </div>
      if @answers.pattern() is none { <ExampleOffer/> }
    </div>
  </div>
}

view Introduction() {
  <div>
    <h1>"What control is this, " <em>"really"</em> "?"</h1>
    <p class="lede">
      "Say how it behaves, and never mind how it looks. You'll get its real name, a working specimen, and a report of each key that the client's version gets wrong."
    </p>
  </div>
}

view Questions() {
  <div class="questions">
    <label class="nickname">
      "The client calls it a"
      <input
        placeholder="dropdown"
        value={saved.audit.nickname}
        on.input={saved.set_nickname(value)}
      />
    </label>
    <PurposeQuestion/>
    <TypingQuestion/>
    <AmountQuestion/>
    if @answers.asks_showing() { <ShowingQuestion/> }
  </div>
}

view PurposeQuestion() {
  fn answer(purpose: Purpose) { saved.set_answers(Answers { ..@answers, purpose }) }

  <InterviewQuestion text="What does activating one of its items do?">
    <Choice
      name="purpose"
      label="Goes to another page"
      hint="The address changes."
      checked={@answers.purpose == :navigates}
      on.pick={answer(:navigates)}
    />
    <Choice
      name="purpose"
      label="Does something at once"
      hint="It renames, sorts or hides."
      checked={@answers.purpose == :commands}
      on.pick={answer(:commands)}
    />
    <Choice
      name="purpose"
      label="Sets a value"
      hint="It's one field of a form."
      checked={@answers.purpose == :sets_value}
      on.pick={answer(:sets_value)}
    />
  </InterviewQuestion>
}

view TypingQuestion() {
  fn answer(typing: Typing) { saved.set_answers(Answers { ..@answers, typing }) }

  <InterviewQuestion text="Does it take typing?">
    <Choice
      name="typing"
      label="No text field"
      hint="A letter may still jump to an item."
      checked={@answers.typing == :no_typing}
      on.pick={answer(:no_typing)}
    />
    <Choice
      name="typing"
      label="It has a text field"
      hint="What you type narrows the list."
      checked={@answers.typing == :takes_typing}
      on.pick={answer(:takes_typing)}
    />
  </InterviewQuestion>
}

view AmountQuestion() {
  fn answer(amount: Amount) { saved.set_answers(Answers { ..@answers, amount }) }

  <InterviewQuestion text="How many things can be chosen?">
    <Choice
      name="amount"
      label="None"
      hint="Nothing stays marked afterward."
      checked={@answers.amount == :nothing}
      on.pick={answer(:nothing)}
    />
    <Choice
      name="amount"
      label="One"
      hint="A new choice replaces the last."
      checked={@answers.amount == :one}
      on.pick={answer(:one)}
    />
    <Choice
      name="amount"
      label="Several"
      hint="Each item is on or off by itself."
      checked={@answers.amount == :several}
      on.pick={answer(:several)}
    />
  </InterviewQuestion>
}

view ShowingQuestion() {
  fn answer(showing: Showing) { saved.set_answers(Answers { ..@answers, showing }) }

  <InterviewQuestion text="When can its list be seen?">
    <Choice
      name="showing"
      label="Once it's opened"
      hint="It pops up, and closes again."
      checked={@answers.showing == :pops_up}
      on.pick={answer(:pops_up)}
    />
    <Choice
      name="showing"
      label="All the time"
      hint="It sits in the page."
      checked={@answers.showing == :always_shows}
      on.pick={answer(:always_shows)}
    />
  </InterviewQuestion>
}

view InterviewQuestion(text: Str, children: view()) {
  <fieldset class="question">
    <legend>{text}</legend>
    <div class="choices">children()</div>
  </fieldset>
}

view Choice(name: HtmlName, label: Str, hint: Str, checked: Bool, on.pick) {
  <label class="tile">
    <input type="radio" name={name} checked={checked} on.change={on.pick()}/>
    <span>{label}</span>
    <small>{hint}</small>
  </label>
}

view Verdict(pattern: Pattern) {
  <section class="verdict" aria-label="Verdict">
    <div>
      <p class="eyebrow">"This “{saved.audit.clients_word()}” is really"</p>
      <h2>{pattern.title}</h2>
    </div>
    <p>{reason_for(pattern)}</p>
    <Caveat/>
    <a class="button primary" href="/specimen">
      "Try the specimen"<Icon name={icons.arrow_right}/>
    </a>
  </section>
}

view ExampleOffer() {
  <div class="example">
    <p>"No control to hand? See how an imaginary shop's “dropdown” did."</p>
    <button on.click={if await saved.replace_with(example_audit()) { router.push("/report") }}>
      "Open an example report"
    </button>
  </div>
}
