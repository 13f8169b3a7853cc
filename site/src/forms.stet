// The pieces that forms share.
import ../../src/hives

// An input and its label. If what's typed is refused, Stet puts the reason after the label, inside
// the div.
pub view Field(label: Str, ...input) {<div><label>{label} <input .../></label></div>}

// The buttons at the foot of a dialog's form.
pub view DialogButtons(accept: Str, on.cancel) {
  <footer>
    <button type="button" on.click={on.cancel()}>"Cancel"</button>
    <button class="primary">{accept}</button>
  </footer>
}

// Suggests the yards that are in use, to a field that says `list="yards"`.
pub view YardSuggestions() {
  live yards = Server.hives.yards()

  <datalist id="yards">
    for yard in @yards else [] { <option value={yard}></option> }
  </datalist>
}
