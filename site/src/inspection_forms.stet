// The beekeeper's form for recording an inspection.
import widgets/dialog { Dialog }
import ../../share/findings { Finding }
import ../../src/inspections { NewInspection }
import ./days
import ./forms { DayField, DialogButtons, Field }

pub view InspectionDialog(hive_id: Text, tag: Str, on.save: Finding, on.close) {
  fn record(inspection: NewInspection) {
    await Server.inspections.record(hive_id, inspection)
    await on.save(inspection.finding)
  }

  <Dialog aria-label="Inspect {tag}" on.close={on.close()}>
    // allow(unchecked-edit): The form only suggests a day, and adds a new inspection.
    <form on.submit={await record(form)}>
      <h2>"Inspect {tag}"</h2>
      <fieldset name="finding">
        <legend>"What did you find?"</legend>
        for finding in Finding.all key finding {
          <label>
            <input type="radio" name="finding" value={finding.name} required/> {finding.label}
          </label>
        }
      </fieldset>
      <div class="pair">
        <DayField label="Inspected on" day={days.today}/>
        <Field label="Frames of bees" name="strength" inputmode="numeric" placeholder="Optional"/>
      </div>
      <label>
        "Notes" <textarea name="note" placeholder="The crew won't see these"></textarea>
      </label>
      <DialogButtons accept="Save inspection" on.cancel={on.close()}/>
    </form>
  </Dialog>
}
