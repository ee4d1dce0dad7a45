// All the patterns side by side, with those that the answers have ruled out struck through.
import ./rules/pattern { Pattern }

pub view Lineup(candidates: [Pattern]) {
  <section class="lineup" aria-labelledby="lineup-title">
    <header>
      <h2 id="lineup-title" class="eyebrow">"The line-up"</h2>
      <p class="remaining" aria-live="polite">
        "{candidates.size} of {Pattern.all.size} still possible"
      </p>
    </header>
    <ul>
      for pattern in Pattern.all {
        is_possible = candidates.has(pattern)
        <li
          class.ruled-out={not is_possible}
          class.identified={is_possible and candidates.size == 1}
        >
          <Sketch pattern={pattern}/>
          <span>{pattern.title}</span>
          if not is_possible { <span class="sr-only">" (ruled out)"</span> }
        </li>
      }
    </ul>
  </section>
}

// A small drawing of the pattern, put together from its family and its effect.
view Sketch(pattern: Pattern) {
  live top = if pattern.has_popup() { 18 } else { 2 }
  live rows = if pattern.has_popup() { 3 } else { 4 }

  <svg viewBox="0 0 80 56" aria-hidden="true">
    match pattern.family {
      :menu | :disclosure => {
        <rect class="solid" x="4" y="2" width="38" height="13" rx="4"/>
        <path class="on-solid" d="M10 8.5h16M32 7.5l2.5 2.5l2.5-2.5"/>
      }
      :select => {
        <rect class="box" x="4" y="2" width="72" height="13" rx="3"/>
        <path class="line" d="M10 8.5h28M65 7.5l2.5 2.5l2.5-2.5"/>
      }
      :combobox => {
        <rect class="box" x="4" y="2" width="72" height="13" rx="3"/>
        <path class="line" d="M10 8.5h10"/>
        <path class="mark" d="M24 5v7"/>
      }
      :listbox => {}
    }
    <rect class="box" x="4" y={@top} width="72" height={54 - @top} rx="3"/>
    for row in 0..@rows {
      y = @top + 8 + row * (if pattern.has_popup() { 10 } else { 12 })
      <g transform="translate(10 {y})"><SketchRow pattern={pattern} row={row}/></g>
    }
  </svg>
}

view SketchRow(pattern: Pattern, row: Int) {
  live length = 42 - row * 7 % 17

  match pattern.effect {
    :goes => <path class="mark" d="M0 0h{@length}m5 0h6m-2-2l2 2l-2 2"/>
    :runs => <path class="line" d="M0 0h{@length}M56 0h4"/>
    :fills => {
      <path class="line" d="M14 0h{@length - 10}"/>
      <path class="mark" d="M0 0h10"/>
    }
    :picks | :toggles => {
      <path class="line" d="M12 0h{@length}"/>
      if pattern == :checkboxes {
        <rect class="box" x="-1" y="-3.5" width="8" height="7" rx="1"/>
      }
      if row == 0 and pattern == :radio_menu {
        <circle class="solid" cx="3" cy="0" r="2.2"/>
      } else if row == 0 or (row == 2 and pattern.effect == :toggles) {
        <path class="mark" d="M0.5 0l2 2l3.5-4"/>
      }
    }
  }
}
