// The beekeeper's forms for recording that a hive was destroyed, and striking that out.
import widgets/dialog { Dialog }
import ../../src/destructions
import ./days
import ./forms { DayField, DialogButtons, Field, ReasonDialog }

pub view DestructionDialog(hive_id: Text, tag: Str, on.close) {
  <Dialog aria-label="Record that {tag} was destroyed" on.close={on.close()}>
    // allow(unchecked-edit): The form only suggests a day, and adds a new destruction.
    <form
      on.submit={
        await Server.destructions.record(hive_id, form)
        on.close()
      }
    >
      <h2>"Record that {tag} was destroyed"</h2>
      <p>
        "Do this only if its combs were destroyed too. It's then never held or loaded, but the frames that left it are still followed."
      </p>
      <DayField label="Destroyed on" day={days.today}/>
      <Field
        label="Reason"
        name="reason"
        placeholder="The crew will see this"
        required
        autocomplete="off"
      />
      <DialogButtons accept="It was destroyed" on.cancel={on.close()}/>
    </form>
  </Dialog>
}

pub view StrikeDestructionButton(id: Text) {
  var is_asking = false

  <button class="ghost small" aria-label="Strike out the destruction" on.click={@is_asking = true}>
    "Strike out"
  </button>
  if @is_asking {
    <ReasonDialog
      title="Strike out this destruction?"
      accept="Strike it out"
      on.accept={await Server.destructions.strike(id, value)}
      on.close={@is_asking = false}
    >
      <p>"It stays in the record, but no longer counts. The hive is held if any chain holds it."</p>
    </ReasonDialog>
  }
}
