// What a reader has to know about the audit itself.
import icons { Icon }
import ./rules/notices { example_notice, no_jump_notice, sample_notice, unreadable_notice }
import ./rules/report { Report }
import ./saved

// These go at the top of every screen.
pub view Notices() {
  // The focus comes here when a notice goes and takes its button with it.
  <div class="notices" tabindex="-1">
    if saved.is_unreadable {
      <p class="alert warning">{unreadable_notice}</p>
    }
    if saved.audit.began_as_example {
      <p class="alert warning">
        <span>{example_notice}</span>
        <button class="small on-screen" on.click={await saved.clear_answers()}>
          "Clear the answers"
        </button>
      </p>
    }
  </div>
}

// The warning that the interview's answers conflict.
pub view Caveat() {
  if saved.audit.answers.caveat() is some(caveat) {
    <p class="caveat"><Icon name={icons.triangle_alert}/>{caveat}</p>
  }
}

pub view SampleNotice() {
  if saved.audit.samples() is some(samples) {
    <p class="sample-notice muted">
      "{sample_notice(samples)} "
      <a class="on-screen" href="/specimen?tab=labels">"Use the client's labels"</a>
    </p>
  }
}

pub view NoJumpNotice(report: Report) {
  if report.leaves_out_jumping() { <p>{no_jump_notice}</p> }
}
