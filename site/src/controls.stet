// The markup of each family of controls. It only draws the specimen's state, and reports events.
import icons { Icon }
import ./bench { id_of }

live control = bench.specimen.control
live state = bench.specimen.state
live active_id = if @state.focus is :item(_) { id_of(@state.focus) } else { none }

pub view LiveControl() {
  <div class="control">
    match @control.pattern.family {
      :menu => <MenuButton/>
      :disclosure => <Disclosure/>
      :select => <Select/>
      :listbox => <Listbox/>
      :combobox => <Combobox/>
    }
  </div>
}

view MenuButton() {
  live effect = @control.pattern.effect

  <Opener aria-haspopup="menu"/>
  <div
    id="specimen-list"
    class="items"
    role="menu"
    aria-labelledby={id_of(:control)}
    hidden={not @state.is_open}
    on.mousedown.prevent={}
  >
    for item, label in @control.items key item {
      <div
        id={id_of(:item(item))}
        class="item"
        class.has-focus={@state.focus == :item(item)}
        role={match @effect {
          :picks => "menuitemradio"
          :toggles => "menuitemcheckbox"
          else => "menuitem"
        }}
        aria-checked={if @effect != :runs { @state.chosen.has(item) }}
        tabindex="-1"
        on.focus={bench.focused(:item(item))}
        on.keydown={bench.key_pressed(:item(item), event)}
        on.click={bench.item_clicked(item)}
      >
        <Mark item={item}/>
        {label}
      </div>
    }
  </div>
}

view Disclosure() {
  <Opener/>
  <div
    id="specimen-list"
    class="items"
    role="group"
    aria-labelledby={id_of(:control)}
    hidden={not @state.is_open}
    on.mousedown.prevent={}
  >
    for item in 0..@control.items.size {
      if @control.pattern.effect == :goes { <Link item={item}/> } else { <Checkbox item={item}/> }
    }
  </div>
}

view Opener(...button) {
  <button
    id={id_of(:control)}
    class="opener"
    class.has-focus={@state.focus == :control}
    type="button"
    aria-expanded={@state.is_open}
    aria-controls="specimen-list"
    on.focus={bench.focused(:control)}
    on.keydown={bench.key_pressed(:control, event)}
    on.mousedown.prevent={}
    on.click={bench.control_clicked()}
    ...
  >
    {@control.name}
    <Icon name={icons.chevron_down}/>
  </button>
}

view Link(item: Size) {
  <a
    id={id_of(:item(item))}
    class="item"
    class.has-focus={@state.focus == :item(item)}
    href="#specimen"
    on.focus={bench.focused(:item(item))}
    on.keydown={bench.key_pressed(:item(item), event)}
    on.click.prevent={bench.item_clicked(item)}
  >
    {@control.items.get(item) else ""}
  </a>
}

view Checkbox(item: Size) {
  <label id={bench.row_id(item)} class="item" class.has-focus={@state.focus == :item(item)}>
    <input
      id={id_of(:item(item))}
      type="checkbox"
      checked={@state.chosen.has(item)}
      on.focus={bench.focused(:item(item))}
      on.keydown={bench.key_pressed(:item(item), event)}
      on.change={bench.item_clicked(item)}
    />
    {@control.items.get(item) else ""}
  </label>
}

view Select() {
  <span id="specimen-name" class="name">{@control.name}</span>
  <div
    id={id_of(:control)}
    class="field"
    class.has-focus={@state.focus == :control}
    role="combobox"
    tabindex="0"
    aria-labelledby="specimen-name"
    aria-expanded={@state.is_open}
    aria-controls="specimen-list"
    aria-activedescendant={@active_id}
    on.focus={bench.focused(:control)}
    on.keydown={bench.key_pressed(:control, event)}
    on.mousedown.prevent={}
    on.click={bench.control_clicked()}
  >
    {@control.value(@state)}
    <Icon name={icons.chevrons_up_down}/>
  </div>
  <Options id="specimen-list" tabindex="-1" hidden={not @state.is_open}/>
}

view Listbox() {
  <span id="specimen-name" class="name">{@control.name}</span>
  <Options
    id={id_of(:control)}
    tabindex="0"
    aria-activedescendant={@active_id}
    on.focus={bench.focused(:control)}
  />
}

view Combobox() {
  <label id="specimen-name" class="name" for={id_of(:control)}>{@control.name}</label>
  <div id="specimen-chosen" class="chips">
    for item in @state.chosen { <span class="badge primary">{@control.items[item]}</span> }
  </div>
  <input
    id={id_of(:control)}
    class="field"
    class.has-focus={@state.focus == :control}
    role="combobox"
    autocomplete="off"
    aria-autocomplete="list"
    aria-expanded={@state.is_open}
    aria-controls="specimen-list"
    aria-describedby="specimen-chosen"
    aria-activedescendant={@active_id}
    value={@state.text}
    on.focus={bench.focused(:control)}
    on.keydown={bench.key_pressed(:control, event)}
    on.input={bench.typed(value)}
    on.click={bench.control_clicked()}
  />
  <Options id="specimen-list" tabindex="-1" hidden={not @state.is_open}/>
}

view Options(...div) {
  <div
    class="items"
    role="listbox"
    aria-labelledby="specimen-name"
    aria-multiselectable={if @control.pattern.effect == :toggles { true }}
    on.keydown={bench.key_pressed(:control, event)}
    on.mousedown.prevent={}
    ...
  >
    for item in @control.shown_items(@state) {
      has_focus = @state.focus == :item(item)
      <div
        id={id_of(:item(item))}
        class="item"
        class.has-focus={has_focus}
        role="option"
        aria-selected={
          if @control.pattern.keeps_choice() { @state.chosen.has(item) } else { has_focus }
        }
        on.click={bench.item_clicked(item)}
      >
        <Mark item={item}/>
        {@control.items[item]}
      </div>
    }
  </div>
}

view Mark(item: Size) {
  if @control.pattern.keeps_choice() {
    <span class="mark">
      if @state.chosen.has(item) { <Icon name={icons.check}/> }
    </span>
  }
}
