// The beekeeper's forms for working off an outbreak, a yard at a time: a round of inspections, and
// clearing the ready hives together.
import calls
import widgets/dialog { Dialog }
import widgets/toasts
import ../../src/hives { ListedHive }
import ../../src/holds { HeldHive }
import ../../src/inspections { Round }
import ../../src/ready { ReadyHive, ReadyYard }
import ../../src/records { Reason }
import ./days
import ./forms { DayField, DialogButtons, Field, ReasonDialog }
import ./parts { StandingBadge, StatusBadge }

pub view RoundDialog(yard: Text, held: [HeldHive], all_hives: [ListedHive], on.close) {
  live standings = Map.of(held.filter(it => it.yard == yard), it => (it.hive.id, it.standing))
  var ticked = Set<Text>()

  // A hive that's released meanwhile has still been looked at, so it stays in the form.
  var offered = Set<Text>()
  live rows = all_hives.filter(hive => @offered.has(hive.id))

  task offer_held_hives {
    restart on @standings

    @offered.extend(@standings.keys())
  }

  fn record(round: Round) {
    hive_ids = @rows.map(hive => hive.id).filter(id => @ticked.has(id))
    await Server.inspections.record_round(hive_ids, round)
    toasts.show(
      "The round is saved, with {hive_ids.size.with_noun("hive", "hives")}.",
      kind: :success,
    )
    on.close()
  }

  <Dialog aria-label="A round at {yard}" on.close={on.close()}>
    // allow(unchecked-edit): The form only suggests a day, and adds new inspections.
    <form on.submit={await record(form)}>
      <h2>"A round at {yard}"</h2>
      <p>"Tick the hives that you found healthy."</p>
      <div class="row">
        <button type="button" on.click={@ticked = @offered}>"Tick all"</button>
        <span class="muted end">"{@ticked.size} of {@rows.size} ticked"</span>
      </div>
      <ul class="ticks">
        for hive in @rows {
          <li>
            <Tick id={hive.id} tag={hive.tag} ticked={edit @ticked}>
              if @standings.get(hive.id) is some(standing) {
                <StandingBadge standing={standing}/>
              } else {
                <StatusBadge hive={hive}/>
              }
            </Tick>
          </li>
        }
      </ul>
      <DayField label="Inspected on" day={days.today}/>
      <Field label="Note" name="note" placeholder="The crew won't see this" autocomplete="off"/>
      <DialogButtons accept="Save the round" on.cancel={on.close()}/>
    </form>
  </Dialog>
}

// `at_first` is the list that it opens with, and only those hives start ticked.
pub view ClearReadyDialog(at_first: ReadyYard, on.close) {
  live latest = Server.ready.list(at_first.yard)
  live shown = @latest else at_first
  live suspects =
    Map.of(@shown.suspicions, it => (it.id, "{it.hive.tag} from {days.text(it.since)}"))
  var ticked = Set.of(at_first.hives.map(it => it.hive.id))
  live chosen = @shown.hives.filter(it => @ticked.has(it.hive.id)).map(it => it.grounds)
  live decision = calls.deciding_on(@chosen)

  // A hive that leaves the list is unticked, in case it comes back.
  task untick_missing_hives {
    restart on @shown

    @ticked = Set.of(@chosen.map(it => it.hive_id))
  }

  fn clear(reason: Reason) {
    count = @chosen.size
    await Server.ready.clear(@decision.seen, days.current_day(), reason)
    toasts.show("{count.with_noun("hive is", "hives are")} cleared.", kind: :success)
  }

  <ReasonDialog
    title="Clear the ready hives at {at_first.yard}?"
    accept="Clear {@chosen.size.with_noun("hive", "hives")}"
    on.accept={await clear(value)}
    on.close={on.close()}
  >
    <p>"Any other hive that has their frames stays held."</p>
    if @shown.hives.is_empty() {
      <p class="alert">"No hive here is ready now."</p>
    } else {
      <ul class="ticks">
        for row in @shown.hives key row.hive.id {
          <li>
            <Tick id={row.hive.id} tag={row.hive.tag} ticked={edit @ticked}>
              "Healthy on {days.text(row.inspected_on)}"
            </Tick>
            <ChainEnds row={row} suspects={@suspects}/>
          </li>
        }
      </ul>
    }
  </ReasonDialog>
}

// The suspect and the last move of each chain. Those that end in the same move share a line.
view ChainEnds(row: ReadyHive, suspects: Map<Text, Text>) {
  <ul class="chain-ends">
    for move in row.last_moves {
      names = row.grounds.keys
        .filter(((_, cause)) => cause == move.id)
        .map(((suspicion_id, _)) => suspects[suspicion_id])
      <li>
        "Got {move.frames.with_noun("frame", "frames")} from {move.from.tag} on {days.text(move.day)} "
        <small>"Suspect: {names.join("; ")}"</small>
      </li>
    }
  </ul>
}

// A hive's box, with a whole line to tap.
view Tick(id: Text, tag: Str, edit ticked: Set<Text>, children: view()) {
  <label class="tick">
    <input
      type="checkbox"
      aria-label={tag}
      checked={@ticked.has(id)}
      on.change={_ = if checked { @ticked.add(id) } else { @ticked.swap_remove(id) }}
    />
    <span class="tag">{tag}</span> " " <span class="end">children()</span>
  </label>
}
