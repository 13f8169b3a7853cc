// The beekeeper's forms for working off an outbreak, a yard at a time.
import widgets/dialog { Dialog }
import widgets/toasts
import ../../src/hives { ListedHive }
import ../../src/holds { HeldHive }
import ../../src/inspections { Round }
import ./days
import ./forms { DayField, DialogButtons, Field }
import ./parts { StandingBadge, StatusBadge }

pub view RoundDialog(yard: Text, held: [HeldHive], all_hives: [ListedHive], on.close) {
  live standings = Map.of(held.filter(it => it.yard == yard), it => (it.hive.id, it.standing))
  var ticked = Set<Text>()

  // A hive that's released meanwhile has still been looked at, so it stays in the form.
  var offered = Set<Text>()
  live rows = all_hives.filter(hive => @offered.has(hive.id))

  task offer_held_hives {
    restart on @standings

    @offered.extend(@standings.keys())
  }

  fn record(round: Round) {
    hive_ids = @rows.map(hive => hive.id).filter(id => @ticked.has(id))
    await Server.inspections.record_round(hive_ids, round)
    toasts.show("The round is saved, with {hive_ids.size.with_noun("hive", "hives")}.", kind: :success)
    on.close()
  }

  <Dialog aria-label="A round at {yard}" on.close={on.close()}>
    // allow(unchecked-edit): The form only suggests a day, and adds new inspections.
    <form on.submit={await record(form)}>
      <h2>"A round at {yard}"</h2>
      <p>"Tick the hives that you found healthy."</p>
      <div class="row">
        <button type="button" on.click={@ticked = @offered}>"Tick all"</button>
        <span class="muted end">"{@ticked.size} of {@rows.size} ticked"</span>
      </div>
      <ul class="ticks">
        for hive in @rows {
          <li>
            <Tick id={hive.id} tag={hive.tag} ticked={edit @ticked}>
              if @standings.get(hive.id) is some(standing) {
                <StandingBadge standing={standing}/>
              } else {
                <StatusBadge hive={hive}/>
              }
            </Tick>
          </li>
        }
      </ul>
      <DayField label="Inspected on" day={days.today}/>
      <Field label="Note" name="note" placeholder="The crew won't see this" autocomplete="off"/>
      <DialogButtons accept="Save the round" on.cancel={on.close()}/>
    </form>
  </Dialog>
}

// A hive's box, with a whole line to tap.
view Tick(id: Text, tag: Str, edit ticked: Set<Text>, children: view()) {
  <label class="tick">
    <input
      type="checkbox"
      aria-label={tag}
      checked={@ticked.has(id)}
      on.change={_ = if checked { @ticked.add(id) } else { @ticked.swap_remove(id) }}
    />
    <span class="tag">{tag}</span> " " <span class="end">children()</span>
  </label>
}
