// The forms that schedule a show and change one.
import calls
import editing { Draft }
import icons { Icon }
import router
import time
import widgets/dialog
import widgets/menus { MenuItem }
import ../../share/hours { Show }
import ../../share/sheet { Sheet }
import ../../src/shows { Booking, Repeat }
import ./layout { DialogButtons, Field }

pub view ScheduleDialog(date: time.Date, on.close) {
  live presenters = Server.shows.presenters()
  var repeats = false

  fn save(show: Show, booking: Booking) {
    await Server.shows.add(show, booking)
    router.replace("/?date={booking.date}")
    on.close()
  }

  choices = @presenters else return

  <dialog.Dialog class="form-dialog" aria-label="New show" on.close={on.close()}>
    // allow(unchecked-edit): This only adds hours, and the date is just a suggestion.
    <form on.submit={await save(form)}>
      <h2>"New show"</h2>
      <Field label="Show" name="title" required autofocus autocomplete="off"/>
      <div class="fields">
        <label>
          "Presenter"
          <select name="presenter_id">
            for presenter in choices { <option value={presenter.id}>{presenter.name}</option> }
          </select>
        </label>
        <Field label="Length of the news" name="news" value="3:00" required/>
      </div>
      <div class="fields">
        <Field label="Date" name="date" type="date" value="{date}" required/>
        <div>
          <label>
            "Starts"
            <select name="starts" required>
              <option value="">"Choose…"</option>
              for hour in 0..24 { <option value="{hour}">"{hour.zero_pad(2)}:00"</option> }
            </select>
          </label>
        </div>
        <Field label="Hours" name="hour_count" type="number" value="1" required/>
      </div>
      <div class="fields">
        <label>
          "Repeat"
          <select name="repeat" on.input={@repeats = value != "once"}>
            for repeat in Repeat.all { <option value={repeat.name}>{repeat.label}</option> }
          </select>
        </label>
        <Field label="Until" name="until" type="date" disabled={not @repeats}/>
      </div>
      <DialogButtons submit="Add to the schedule" on.cancel={on.close()}/>
    </form>
  </dialog.Dialog>
}

pub view ShowMenu(hour: Sheet) {
  live decision = calls.deciding_on(hour.show)
  var is_editing = false

  action cancel() {
    skip if running

    date = hour.when.date
    if await dialog.confirm(
      "Take this hour off the schedule?",
      accept: "Take it off",
      is_destructive: true,
    ) {
      await Server.shows.cancel(hour.when.id, @decision.seen)
      router.replace("/?date={date}")
    }
  }

  <menus.Menu class="icon" aria-label="Change this hour">
    view label() { <Icon name={icons.settings_2}/> }
    <MenuItem on.click={@is_editing = true}>"Edit or hand over"</MenuItem>
    <MenuItem on.click={cancel()}>"Take off the schedule"</MenuItem>
  </menus.Menu>
  if @is_editing { <ShowDialog hour={hour} on.close={@is_editing = false}/> }
}

view ShowDialog(hour: Sheet, on.close) {
  live presenters = Server.shows.presenters()
  var draft = Draft.of(hour.show)

  <dialog.Dialog class="form-dialog" aria-label="Edit this hour" on.close={on.close()}>
    <form
      edits={edit @draft}
      key={hour.when.id}
      on.submit={
        await Server.shows.update(hour.when.id, form)
        on.close()
      }
    >
      <h2>"Edit the {hour.when.start_text()} hour"</h2>
      <Field label="Show" value={edit @draft.title} required autocomplete="off"/>
      <div class="fields">
        <label>
          "Presenter"
          <select value={edit @draft.presenter_id}>
            // The hour's presenter is listed even if they've since left.
            <option value={hour.show.presenter_id}>{hour.presenter}</option>
            for other in @presenters else [] if other.id != hour.show.presenter_id {
              <option value={other.id}>{other.name}</option>
            }
          </select>
        </label>
        <Field label="Length of the news" value={edit @draft.news} required/>
      </div>
      <DialogButtons submit="Save" on.cancel={on.close()}/>
    </form>
  </dialog.Dialog>
}
