// What the auditor has to know about the audit itself, whichever screen they're on.
import ./rules/wording
import ./saved

pub view Notices() {
  // The focus comes here when a notice goes and takes its button with it.
  <div class="notices" tabindex="-1">
    if saved.is_unreadable {
      <p class="alert warning">"The saved audit couldn't be read, so this one starts blank."</p>
    }
    if saved.audit.began_as_example {
      <p class="alert warning">
        <span>{wording.example_notice}</span>
        <button class="small on-screen" on.click={await saved.clear_answers()}>
          "Clear the answers"
        </button>
      </p>
    }
  </div>
}
