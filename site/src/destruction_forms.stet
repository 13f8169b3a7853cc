// The beekeeper's form for recording that a hive was destroyed.
import widgets/dialog { Dialog }
import ../../src/destructions
import ./days
import ./forms { DayField, DialogButtons, Field }

pub view DestructionDialog(hive_id: Text, tag: Str, on.close) {
  <Dialog aria-label="Record that {tag} was destroyed" on.close={on.close()}>
    // allow(unchecked-edit): The form only suggests a day, and adds a new destruction.
    <form
      on.submit={
        await Server.destructions.record(hive_id, form)
        on.close()
      }
    >
      <h2>"Record that {tag} was destroyed"</h2>
      <p>
        "Do this only if its combs were destroyed too. It's then never held or loaded, but the frames that left it are still followed."
      </p>
      <DayField label="Destroyed on" day={days.today}/>
      <Field
        label="Reason"
        name="reason"
        placeholder="The crew will see this"
        required
        autocomplete="off"
      />
      <DialogButtons accept="It was destroyed" on.cancel={on.close()}/>
    </form>
  </Dialog>
}
