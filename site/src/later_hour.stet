// Where someone chooses a later hour for an item, or for a copy of it.
import calls
import time
import widgets/dialog
import widgets/toasts
import ../../share/sheet { ShownItem }
import ../../src/items
import ../../src/lists { Opening }
import ./item_parts { fit_tone, hour_text }

pub view MoveDialog(item: ShownItem, on.close) {
  var from_date: time.Date? = none
  live openings = Server.lists.openings(item.id, @from_date)
  live decision = calls.deciding_on(item.placed())

  fn place_in(opening: Opening) {
    done = "“{item.details.title}” has moved to {hour_text(opening.when)}."
    await Server.items.move(@decision.seen, opening.when.id)
    toasts.show(done, kind: :success)
    await on.close()
  }

  <Choice item={item} verb="Place" from_date={edit @from_date} leave="Cancel" on.close={on.close()}>
    <Openings found={@openings} verb="Place" preposition="at" on.choose={await place_in(value)}/>
  </Choice>
}

// This stays open, so that one item can be copied to several hours.
pub view CopyDialog(item: ShownItem, on.close) {
  var from_date: time.Date? = none
  var copied_to: List<Text> = []
  live openings = Server.lists.copy_openings(item.id, @from_date)

  fn copy_to(opening: Opening) {
    _ = await Server.items.copy_to(item.id, opening.when.id)
    @copied_to.push(hour_text(opening.when))
  }

  <Choice item={item} verb="Copy" from_date={edit @from_date} leave="Close" on.close={on.close()}>
    if not item.is_mine {
      <small class="muted">
        if item.note.is_empty() {
          "The copy will be yours. Any note that you can't read is left out."
        } else {
          "The copy will be yours. It has the note too, which its hour's presenter will see."
        }
      </small>
    }
    if @openings.failure is some(refusal) {
      <p class="alert danger">{refusal.message}</p>
    } else {
      <Openings found={@openings} verb="Copy" preposition="to" on.choose={await copy_to(value)}/>
    }
    <p class="copied success" role="status">
      if not @copied_to.is_empty() { "Copied to {@copied_to.join(" · ")}." }
    </p>
  </Choice>
}

view Choice(
  item: ShownItem,
  verb: Str,
  edit from_date: time.Date?,
  leave: Str,
  on.close,
  children: view(),
) {
  <dialog.Dialog class="form-dialog" aria-label="Choose a later hour" on.close={on.close()}>
    <div class="stack" tabindex="-1" autofocus>
      <hgroup>
        <h2>"{verb} “{item.details.title}”"</h2>
        <p>
          "{item.details.lengths_text()} · {item.details.priority.label} priority"
          if item.details.fixed_start is some(start) { " · Fixed at {start}" }
        </p>
      </hgroup>
      children()
      <div class="row">
        <label class="jump">"Skip ahead to" <input type="date" value={edit @from_date}/></label>
        <button class="end" on.click={on.close()}>{leave}</button>
      </div>
    </div>
  </dialog.Dialog>
}

// `found` is none until the server has answered.
view Openings(found: List<Opening>?, verb: Str, preposition: Str, on.choose: Opening) {
  openings = found else return

  if openings.is_empty() {
    <p class="empty">
      "No later hour can take it just now. Ask a presenter to add one, or to bring the log up to date if it's behind."
    </p>
  }
  <ul class="list openings">
    for opening in openings key opening.when.id {
      <li>
        <div>
          <strong>"{hour_text(opening.when)} · {opening.title}"</strong>
          <small><span class={fit_tone(opening.fit)}>{opening.fit.summary()}</span></small>
        </div>
        <button
          aria-label="{verb} {preposition} {hour_text(opening.when)}"
          on.click={await on.choose(opening)}
        >
          "{verb} here"
        </button>
      </li>
    }
  </ul>
}
