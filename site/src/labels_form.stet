// Takes the client's own labels, so that the steps can be followed in the client's version.
import ./rules/audit { sample }
import ./rules/control { Control }
import ./saved

pub view LabelsForm(control: Control) {
  live usual = sample(control.pattern)

  <div class="panel">
    <p>"Give the specimen the client's words, and every check and step will use them."</p>
    <label>
      "The control's name"
      <input placeholder={@usual.name} value={saved.audit.name} on.input={saved.set_name(value)}/>
    </label>
    <label>
      "Its items, one to a line"
      <textarea
        rows="6"
        placeholder={@usual.items.join("\n")}
        aria-describedby="items-hint"
        value={saved.audit.item_lines}
        on.input={saved.set_item_lines(value)}
      ></textarea>
    </label>
    <small id="items-hint" class="muted">
      if saved.audit.has_own_items() {
        "The specimen has these {control.items.size} items. A repeat only counts once."
      } else {
        "The specimen keeps its sample items until you've given two different ones."
      }
    </small>
    <label>
      "Where to find it"
      <input
        placeholder="The checkout page"
        value={saved.audit.place}
        on.input={saved.set_place(value)}
      />
    </label>
  </div>
}
