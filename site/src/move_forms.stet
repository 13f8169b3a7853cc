// The forms that record a move, correct one and strike one out.
import browser
import calls
import text_search
import widgets/combobox { Option, SearchableSelect }
import widgets/dialog { Dialog }
import widgets/toasts
import ../../share/names
import ../../src/hives { HiveName, ListedHive }
import ../../src/moves { Correction, NewMove, ShownMove, Striking }
import ./days
import ./forms { DayField, DialogButtons, Field, ReasonDialog }
import ./parts { Tags }
import ./suggested_day { suggested_day }

pub view MoveForm(all_hives: [ListedHive]) {
  live suggested = suggested_day("new-move")
  var giver_id = ""

  fn record(move: NewMove) {
    // The reply may not be read until the phone next wakes.
    sent_at = Clock.now()
    is_held = await Server.moves.record(move)
    @suggested.follow_move(move.day, sent_at)

    for_day = if move.day == days.current_day() { "" } else { " for {days.text(move.day)}" }
    tag = all_hives.first_where(hive => hive.id == move.to)?.tag else "That hive"
    announce("The move is recorded{for_day}.", tag, is_held)
  }

  <form
    id="new-move"
    class="card move-form"
    aria-label="Record a move"
    on.submit={
      // allow(unchecked-edit): The form only suggests a day, and adds a new move.
      await record(form)
      form.reset()
    }
  >
    <HivePicker label="From hive" name="from" all_hives={all_hives} on.choose={@giver_id = value}/>
    <HivePicker label="To hive" name="to" all_hives={all_hives}/>
    <Field label="Frames" name="frames" inputmode="numeric" value="1" required/>
    <DayField label="Moved on" day={@suggested.day}/>
    <Field label="Note" name="note" placeholder="Optional" autocomplete="off"/>
    <button class="primary">"Record move"</button>
    <GiverWarning giver={all_hives.first_where(hive => hive.id == @giver_id)}/>
  </form>
}

view GiverWarning(giver: ListedHive?) {
  if giver is some(hive) and hive.status is :held {
    <p class="alert warning" role="status">
      "{hive.tag} is held, so leave its frames in it. If they've already been moved, do record that."
    </p>
  }
}

// `tag` is that of the hive that got the frames.
fn announce(news: Str, tag: Str, is_held: Bool) {
  if is_held {
    toasts.show("{news} {tag} is held, so keep it off the truck.", kind: :warning, duration: 15s)
  } else {
    toasts.show(news, kind: :success)
  }
}

const most_options = 50

// `on.choose` hears what the form would send, each time that changes. It's a hive's id if the
// picker has taken one.
view HivePicker(label: Str, name: HtmlName, all_hives: [ListedHive], on.choose: Text) {
  var search = ""
  live wanted = names.tidy(@search)

  // The shortest come first, so that a whole tag is never crowded out by those that contain it.
  live matches = all_hives
    .filter(hive => text_search.contains(names.tidy(hive.tag), @wanted))
    .sorted_by(hive => hive.tag.size)
  live options = @matches[..min(@matches.size, most_options)].map(hive => Option {
    value: hive.id,
    label: hive.tag,
  })

  // The picker's events give only its text, and it has rules of its own for which hive that is.
  fn follow_choice(input: HTMLElement) {
    MutationObserver(_ => on.choose(input.get_attribute("form-value") else ""))
      .observe(input, attribute_filter: ["form-value"])
  }

  <div>
    <label>
      {label}
      <SearchableSelect
        name={name}
        options={@options}
        required
        placeholder="Type a tag"
        no_options="No hive has that tag."
        not_an_option="Choose a hive from the list."
        on.search={@search = value}
        on.mount={follow_choice(element)}
      />
    </label>
  </div>
}

pub view CorrectMoveDialog(move: ShownMove, on.close) {
  live title = "Correct the move from {move.from.tag} to {move.to.tag}"

  // The server may name more hives, if the record changes while the question is being read.
  fn save(correction: Correction) {
    var named = List<Text>()
    loop {
      reply = await Server.moves.correct(move.id, named, correction)
      match reply {
        :saved(is_held) => {
          announce("The move is corrected.", move.to.tag, is_held)
          on.close()
          return
        }
        :would_release(released) => {
          if not await confirm_release(released) { return }
          named = released.map(hive => hive.id)
        }
      }
    }
  }

  <Dialog aria-label={@title} on.close={on.close()}>
    // allow(unchecked-edit): A version never changes, and is refused once it no longer counts.
    <form key={move.id} on.submit={await save(form)}>
      <h2>{@title}</h2>
      <DayField label="Moved on" day={move.day}/>
      <Field label="Frames" name="frames" inputmode="numeric" value="{move.frames}" required/>
      <DialogButtons accept="Save" on.cancel={on.close()}/>
    </form>
  </Dialog>
}

fn confirm_release(released: List<HiveName>) -> Bool {
  await dialog.confirm(
    "Release {released.size.with_noun("hive", "hives")}?",
    detail: "That day would take {released.map(hive => hive.tag).join(", ")} off the hold list.",
    accept: "Save and release",
    decline: "Go back",
    is_destructive: true,
  )
}

// `at_first` is the forecast that it opens with.
pub view StrikeMoveDialog(at_first: Striking, on.close) {
  live latest = Server.moves.forecast(at_first.row.move.id)
  live shown = @latest else at_first
  live decision = calls.deciding_on(@shown)

  <ReasonDialog
    title="Strike out the move from {@shown.row.move.from.tag} to {@shown.row.move.to.tag}?"
    accept="Strike it out"
    on.accept={await Server.moves.strike(@decision.seen, value)}
    on.close={on.close()}
  >
    <p>
      "Do this only if the move didn't happen as it's written. It stays in the record, but no longer counts."
    </p>
    <p class="alert" class.warning={not @shown.released.is_empty()} role="status">
      if @shown.released.is_empty() {
        "No hive would be released."
      } else {
        <span>
          "This would release {@shown.released.size.with_noun("hive", "hives")}: "
          <Tags tags={@shown.released.map(hive => hive.tag)}/>
          " To correct the move, record the right one first."
        </span>
      }
    </p>
  </ReasonDialog>
}
