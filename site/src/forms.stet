// The pieces that forms share.
import time { Date }
import widgets/dialog { Dialog }
import ../../src/hives
import ../../src/records { Reason }
import ./days

// An input and its label. If what's typed is refused, Stet puts the reason after the label, inside
// the div.
pub view Field(label: Str, ...input) {<div><label>{label} <input .../></label></div>}

// The buttons at the foot of a dialog's form.
pub view DialogButtons(accept: Str, on.cancel) {
  <footer>
    <button type="button" on.click={on.cancel()}>"Cancel"</button>
    <button class="primary">{accept}</button>
  </footer>
}

// Suggests the yards that are in use, to a field that says `list="yards"`.
pub view YardSuggestions() {
  live yards = Server.hives.yards()

  <datalist id="yards">
    for yard in @yards else [] { <option value={yard}></option> }
  </datalist>
}

// Asks for a day that has come.
pub view DayField(label: Str, day: Date) {
  <Field label={label} name="day" type="date" value="{day}" max="{days.today}" required/>
}

// Asks why something should be undone. `children` says what will happen.
pub view ReasonDialog(title: Str, accept: Str, children: view(), on.accept: Reason, on.close) {
  fn send(reason: Reason) {
    await on.accept(reason)
    on.close()
  }

  <Dialog aria-label={title} on.close={on.close()}>
    <form on.submit={await send(form)}>
      <h2>{title}</h2>
      children()
      <Field label="Reason" name="reason" required autofocus autocomplete="off"/>
      <DialogButtons accept={accept} on.cancel={on.close()}/>
    </form>
  </Dialog>
}
