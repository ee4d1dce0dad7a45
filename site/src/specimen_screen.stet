// The second screen, where the auditor gets to know how the control should behave.
import ./app { Layout, NotIdentified }
import ./rules/control { Control }
import ./saved
import ./stage { Stage }

pub view SpecimenScreen() at "/specimen" in Layout {
  <title>"Specimen"</title>
  if saved.control is some(control) { <Workshop control={control}/> } else { <NotIdentified/> }
}

view Workshop(control: Control) {
  <h1>{control.pattern.title}</h1>
  <div class="two-up">
    <Stage/>
  </div>
}
