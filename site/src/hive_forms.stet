// The forms that add hives and change one.
import editing { Draft }
import widgets/dialog { Dialog }
import ../../share/names
import ../../share/tags
import ../../src/hives { BatchSize, ShownHive }
import ./forms { DialogButtons, Field, YardSuggestions }

pub view AddHivesDialog(on.close) {
  var first_tag = ""
  var typed_count = "1"
  live count = BatchSize.of(@typed_count.to_int() else 1) else 1
  live series = tags.series(names.tidy(@first_tag), @count) else []

  <Dialog aria-label="New hives" on.close={on.close()}>
    <form
      on.submit={
        await Server.hives.add(form)
        on.close()
      }
    >
      <h2>"New hives"</h2>
      <div class="pair">
        <Field
          label="Tag"
          name="first_tag"
          placeholder="A-01"
          required
          autofocus
          autocomplete="off"
          on.input={@first_tag = value}
        />
        <Field
          label="How many"
          name="count"
          inputmode="numeric"
          value="1"
          required
          on.input={@typed_count = value}
        />
      </div>
      <p class="muted">
        if @series.size > 1 {
          "This adds {@series[0]} to {@series[@series.size - 1]}."
        } else {
          "If you add several, their tags count up from the first."
        }
      </p>
      <Field label="Yard" name="yard" list="yards" required autocomplete="off"/>
      <YardSuggestions/>
      <DialogButtons accept="Add" on.cancel={on.close()}/>
    </form>
  </Dialog>
}

pub view EditHiveDialog(hive: ShownHive, on.close) {
  var draft = Draft.of(hive.details)

  <Dialog aria-label="Edit this hive" on.close={on.close()}>
    <form
      edits={edit @draft}
      key={hive.listed.id}
      on.submit={
        await Server.hives.update(hive.listed.id, form)
        on.close()
      }
    >
      <h2>"Edit this hive"</h2>
      <Field label="Tag" value={edit @draft.tag} required autocomplete="off"/>
      <Field label="Yard" value={edit @draft.yard} list="yards" required autocomplete="off"/>
      <YardSuggestions/>
      <label><input type="checkbox" checked={edit @draft.is_retired}/> "Retired"</label>
      <p class="muted">
        "Retire a hive that has died out or been sold. Its frames are still traced."
      </p>
      <DialogButtons accept="Save" on.cancel={on.close()}/>
    </form>
  </Dialog>
}
