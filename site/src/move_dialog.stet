// Where a producer chooses a later hour for an item.
import calls
import time
import widgets/dialog
import widgets/toasts
import ../../share/sheet { ShownItem }
import ../../src/items
import ../../src/lists { Opening }
import ./item_parts { fit_tone, hour_text }

pub view MoveDialog(item: ShownItem, on.close) {
  var from_date: time.Date? = none
  live openings = Server.lists.openings(item.id, @from_date)
  live decision = calls.deciding_on(item.placed())

  fn place_in(opening: Opening) {
    done = "“{item.details.title}” has moved to {hour_text(opening.when)}."
    await Server.items.move(@decision.seen, opening.when.id)
    toasts.show(done, kind: :success)
    await on.close()
  }

  <dialog.Dialog class="form-dialog" aria-label="Choose a later hour" on.close={on.close()}>
    <div class="stack" tabindex="-1" autofocus>
      <hgroup>
        <h2>"Place “{item.details.title}”"</h2>
        <p>
          "{item.details.lengths_text()} · {item.details.priority.label} priority"
          if item.details.fixed_start is some(start) { " · Fixed at {start}" }
        </p>
      </hgroup>
      if @openings is some(found) {
        if found.is_empty() {
          <p class="empty">
            "No later hour can take it just now. Ask a presenter to add one, or to bring the log up to date if it's behind."
          </p>
        }
        <ul class="list openings">
          for opening in found key opening.when.id {
            <li>
              <div>
                <strong>"{hour_text(opening.when)} · {opening.title}"</strong>
                <small><span class={fit_tone(opening.fit)}>{opening.fit.summary()}</span></small>
              </div>
              <button
                aria-label="Place at {hour_text(opening.when)}"
                on.click={await place_in(opening)}
              >
                "Place here"
              </button>
            </li>
          }
        </ul>
      }
      <div class="row">
        <label class="jump">"Skip ahead to" <input type="date" value={edit @from_date}/></label>
        <button class="end" on.click={on.close()}>"Cancel"</button>
      </div>
    </div>
  </dialog.Dialog>
}
