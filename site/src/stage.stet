// The specimen on a scrap of page, with a readout of what it has been doing.
import browser
import icons { Icon }
import ./bench { id_of }
import ./controls { LiveControl }
import ./rules/check { Check }
import ./rules/control { Spot }
import ./rules/keys { Key }
import ./rules/speech { announcement }

const margin = 6.0

live control = bench.specimen.control
live state = bench.specimen.state

pub view Stage() {
  task close_on_outside_click {
    run while @state.is_open and not bench.is_replay

    await Window.wait_for_press_outside("#specimen .control")
    bench.clicked_outside()
  }

  task follow_replay {
    run while bench.is_replay
    restart on @state

    await next_draw()
    scroll_to_focus()
  }

  <section id="specimen" class="specimen" aria-labelledby="specimen-title">
    <header>
      <h2 id="specimen-title" class="eyebrow">"Live specimen"</h2>
      <p class="result" role="status">
        if @state.done is some(item) {
          if @control.pattern.effect == :goes { "Went to " } else { "Ran " }
          "“{@control.items[item]}”"
        }
      </p>
    </header>
    // Some browsers click a button when Space comes up, even though its keydown was taken.
    <div class="stage" on.keyup.space={if not event.in_text_field { event.prevent_default() }}>
      <Neighbor spot={:before}>"Start here"</Neighbor>
      <LiveControl/>
      <Neighbor spot={:after}>"Back to start"</Neighbor>
    </div>
    <dl class="readout">
      <dt>
        if bench.is_replay { "Replay" } else { "Keys" }
      </dt>
      <dd class="trail">
        if bench.trail.is_empty() and not bench.is_replay {
          <span class="muted">"Choose “Start here”, then press Tab."</span>
        }
        for i, key in bench.trail key i { <Keycap pressed={key}/> }
      </dd>
      <dt>"Spoken, roughly"</dt>
      <dd class="speech">{announcement(@control, @state)}</dd>
    </dl>
  </section>
}

// This scrolls only the list. During a replay, the person may be reading another part of the page.
fn scroll_to_focus() {
  list = document.query_selector("#specimen .items") else return
  item = list.query_selector(".has-focus")?.as<HTMLElement>() else return
  (top, bottom) = (F64(item.offset_top), F64(item.offset_top + item.offset_height))
  list.scroll_top =
    min(top - margin, max(list.scroll_top, bottom + margin - F64(list.client_height)))
}

// These stand for the rest of the client's page. Pressing either puts the specimen back as it
// began.
view Neighbor(spot: Spot, children: view()) {
  <button
    id={id_of(spot)}
    class="neighbor small"
    class.has-focus={@state.focus == spot}
    type="button"
    on.focus={bench.focused(spot)}
    on.keydown={bench.key_pressed(spot, event)}
    on.click={bench.start_over()}
  >
    children()
  </button>
}

pub view Keycap(pressed: Key) { <kbd class="keycap">{pressed.label()}</kbd> }

pub view ReplayButton(steps: [Check], children: view(), ...button) {
  <button
    type="button"
    on.click={
      bench.replay(steps)
      Window.scroll_into_view("specimen")
    }
    ...
  >
    <Icon name={icons.play}/>
    children()
  </button>
}
