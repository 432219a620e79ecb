// The forms that schedule a show and change one.
import router
import time
import widgets/dialog
import ../../share/hours { Show }
import ../../src/shows { Booking, Repeat }
import ./layout { DialogButtons, Field }

pub view ScheduleDialog(date: time.Date, on.close) {
  live presenters = Server.shows.presenters()
  var repeats = false

  fn save(show: Show, booking: Booking) {
    await Server.shows.add(show, booking)
    router.replace("/?date={booking.date}")
    on.close()
  }

  choices = @presenters else return

  <dialog.Dialog class="form-dialog" aria-label="New show" on.close={on.close()}>
    // allow(unchecked-edit): This only adds hours, and the date is just a suggestion.
    <form on.submit={await save(form)}>
      <h2>"New show"</h2>
      <Field label="Show" name="title" required autofocus autocomplete="off"/>
      <div class="fields">
        <label>
          "Presenter"
          <select name="presenter_id">
            for presenter in choices { <option value={presenter.id}>{presenter.name}</option> }
          </select>
        </label>
        <Field label="Length of the news" name="news" value="3:00" required/>
      </div>
      <div class="fields">
        <Field label="Date" name="date" type="date" value="{date}" required/>
        <div>
          <label>
            "Starts"
            <select name="starts" required>
              <option value="">"Choose…"</option>
              for hour in 0..24 { <option value="{hour}">"{hour.zero_pad(2)}:00"</option> }
            </select>
          </label>
        </div>
        <Field label="Hours" name="hour_count" type="number" value="1" required/>
      </div>
      <div class="fields">
        <label>
          "Repeat"
          <select name="repeat" on.input={@repeats = value != "once"}>
            for repeat in Repeat.all { <option value={repeat.name}>{repeat.label}</option> }
          </select>
        </label>
        <Field label="Until" name="until" type="date" disabled={not @repeats}/>
      </div>
      <DialogButtons submit="Add to the schedule" on.cancel={on.close()}/>
    </form>
  </dialog.Dialog>
}
