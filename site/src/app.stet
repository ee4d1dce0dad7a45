// The frame round every screen.
import calls { CallError }
import icons { Icon }
import router
import widgets/dialog
import widgets/toasts
import ./compare_screen
import ./interview_screen
import ./notices { Notices }
import ./report_screen
import ./rules/audit { Audit }
import ./saved
import ./specimen_screen

pub view Layout(children: view()) {
  <div class="shell">
    <header>
      <a class="brand" href="/"><Icon name={icons.scan_search}/>"What Control Is This Really"</a>
      <nav aria-label="Steps">
        <StepLink to="/" segment="" icon={icons.message_circle_question_mark}>"Interview"</StepLink>
        <StepLink to="/specimen" segment="specimen" icon={icons.flask_conical}>"Specimen"</StepLink>
        <StepLink to="/compare" segment="compare" icon={icons.keyboard}>"Compare"</StepLink>
        <StepLink to="/report" segment="report" icon={icons.file_text}>"Report"</StepLink>
      </nav>
      <button class="ghost" on.click={if await saved.replace_with(Audit {}) { router.push("/") }}>
        <Icon name={icons.plus}/>"New audit"
      </button>
    </header>
    <main class="screen">
      <Notices/>
      children()
    </main>
    <dialog.ConfirmDialog/>
    <toasts.ToastList/>
  </div>
}

view StepLink(to: Href, segment: Str, icon: icons.Drawing, children: view()) {
  <a href={to} aria-current={if (router.segments().first() else "") == segment { "page" }}>
    <Icon name={icon}/>
    children()
  </a>
}

// The later screens show this until the interview has settled on a pattern.
pub view NotIdentified() {
  <div class="empty">
    <h1>"First, which control is it?"</h1>
    <p>"Everything here is built from the interview, which takes three or four questions."</p>
    <a class="button primary" href="/">"Go to the interview"</a>
  </div>
}

view NotFound(error: CallError) at else in Layout {
  <title>"Not found"</title>
  <h1>{error.message}</h1>
  <p><a href="/">"Go to the interview"</a></p>
}
