// The beekeeper's forms for marking a hive as suspect and for clearing one.
import calls
import icons { Icon }
import router
import time { Date }
import widgets/dialog { Dialog }
import widgets/toasts
import ../../src/clearings { Grounds }
import ../../src/holds
import ../../src/suspicions
import ./days
import ./forms { DialogButtons, Field, ReasonDialog }
import ./parts { Tags }

// Shows which hives a day would hold as soon as it's chosen. There's no default, since "today"
// would trace almost nothing.
pub view SuspectDialog(hive_id: Text, tag: Str, on.close) {
  var since: Date? = none

  <Dialog aria-label="Mark {tag} as suspect" on.close={on.close()}>
    // allow(unchecked-edit): The form starts empty, and adds a new suspicion.
    <form
      on.submit={
        id = await Server.suspicions.mark(hive_id, form)
        router.push("/traces/{id}")
      }
    >
      <h2>"Mark {tag} as suspect"</h2>
      <p>
        "Choose the earliest day that it may have been sick. Every frame that has left it since is followed."
      </p>
      <Field
        label="Suspect from"
        name="day"
        type="date"
        max="{days.today}"
        required
        autofocus
        on.input={@since = Date.parse(value)}
      />
      if @since is some(day) { <Forecast hive_id={hive_id} since={day}/> }
      <Field
        label="Reason"
        name="reason"
        placeholder="The crew will see this"
        required
        autocomplete="off"
      />
      <DialogButtons accept="Hold and trace" on.cancel={on.close()}/>
    </form>
  </Dialog>
}

view Forecast(hive_id: Text, since: Date) {
  live reached = Server.suspicions.forecast(hive_id, since)

  <p class="alert warning" role="status">
    match @reached {
      none => "Following the frames…"
      some(found)
        if found.tags.is_empty()
          and found.destroyed_count == 0 => "No frames have left it since then."
      some(found)
        if found.tags.is_empty() => "Its frames reach only hives that have been destroyed."
      some(found) => <span>
        "Its frames reach {found.tags.size.with_noun("other hive", "other hives")}: "
        <Tags tags={found.tags}/>
        if found.destroyed_count > 0 { " That leaves out {found.destroyed_count} destroyed." }
      </span>
    }
  </p>
}

pub view ClearButton(tag: Text, grounds: Grounds) {
  live decision = calls.deciding_on(grounds)
  var is_asking = false

  <button class="primary" on.click={@is_asking = true}>
    <Icon name={icons.circle_check}/>"Clear this hive"
  </button>
  if @is_asking {
    <ReasonDialog
      title="Clear {tag} to travel?"
      accept="Clear it"
      on.accept={
        await Server.holds.clear(@decision.seen, days.current_day(), value)
        toasts.show("{tag} is cleared.", kind: :success)
      }
      on.close={@is_asking = false}
    >
      <p>
        "This answers {grounds.keys.size.with_noun("chain", "chains")}. Hives that already have its frames stay held. A new suspicion, or another move of suspect frames into it, would hold it again."
      </p>
    </ReasonDialog>
  }
}
