// The frame round every screen.
import calls { CallError }
import icons { Icon }
import ./interview_screen

pub view Layout(children: view()) {
  <div class="shell">
    <header>
      <a class="brand" href="/"><Icon name={icons.scan_search}/>"What Control Is This Really"</a>
    </header>
    <main class="screen">children()</main>
  </div>
}

view NotFound(error: CallError) at else in Layout {
  <title>"Not found"</title>
  <h1>{error.message}</h1>
  <p><a href="/">"Go to the interview"</a></p>
}
