// What the auditor has to know about the audit itself, whichever screen they're on.
import ./rules/wording
import ./saved

pub view Notices() {
  if saved.audit.began_as_example {
    <p class="alert warning">
      <span>{wording.example_notice}</span>
      <button class="small on-screen" on.click={await saved.clear_answers()}>
        "Clear the answers"
      </button>
    </p>
  }
}
