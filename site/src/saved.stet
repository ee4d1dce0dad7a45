// The audit in progress, which the browser keeps. Other files change it only through these
// functions.
import storage
import widgets/dialog
import ./rules/audit { Audit }
import ./rules/check { CheckId }
import ./rules/example { example_audit }
import ./rules/graded { Graded }
import ./rules/grading { grade }
import ./rules/interview { Answers }
import ./rules/observation { Observation }

live slot = storage.slot("audit", Audit {})

pub live audit = @slot.value
pub live control = @audit.control()

// A change that couldn't be saved leaves the unreadable text in place, but the audit isn't blank.
pub live is_unreadable = @slot.is_unreadable and @audit == Audit {}

pub live rows: List<Graded> =
  @control.map(control => grade(control, @audit.seen(control.pattern))) else []

pub fn set_nickname(nickname: Str) { @slot.change(it => it.nickname = nickname) }

pub fn set_answers(answers: Answers) { @slot.change(it => it.answers = answers) }

pub fn set_place(place: Str) { @slot.change(it => it.place = place) }

pub fn set_name(name: Str) { @slot.change(it => it.name = name) }

pub fn set_item_lines(lines: Str) { @slot.change(it => it.item_lines = lines) }

pub fn observe(id: CheckId, observation: Observation?) {
  pattern = @control?.pattern else return
  @slot.change(it => it.observe(pattern, id, observation))
}

pub fn clear_answers() {
  agrees = await dialog.confirm(
    "Clear every answer?",
    detail: "Each check loses its answer, its note and its workaround, your own too. The interview and the labels stay.",
    accept: "Clear them",
    decline: "Keep them",
    is_destructive: true,
  )

  if agrees { @slot.change(it => it.clear_observations()) }
}

// Puts another audit in this one's place, unless the auditor would rather keep their work.
pub fn replace_with(next: Audit) -> Bool {
  // An older save of the example doesn't say that it began as one.
  is_example = Audit { ..@audit, began_as_example: true } == example_audit()
  has_work = @audit != Audit { answers: @audit.answers } and not is_example
  if has_work and not await agrees_to_lose_work() { return false }
  @slot.set(next)
  true
}

fn agrees_to_lose_work() -> Bool {
  await dialog.confirm(
    "Replace the audit of this “{@audit.clients_word()}”?",
    detail: "The page keeps one audit at a time. Copy or download its report first if you need it.",
    accept: "Replace it",
    decline: "Keep it",
    is_destructive: true,
  )
}
