// The forms that add an item and edit one.
import editing { Draft }
import widgets/dialog
import ../../share/details { Details, ItemForm, Kind, Priority }
import ../../share/forecast
import ../../share/refusals
import ../../share/sheet { Sheet, ShownItem }
import ../../src/items
import ./item_parts { fit_tone }
import ./layout { DialogButtons, Field }
import ./station_clock

pub view AddDialog(hour: Sheet, on.close) {
  var draft = Draft<ItemForm>.blank().preset((edit new) => {
    new.details.kind.set(:recording)
    new.details.priority.set(:normal)
  })

  <dialog.AlertDialog class="form-dialog" aria-label="New item" on.close={on.close()}>
    <form
      edits={edit @draft}
      key={hour.when.id}
      on.submit={
        _ = await Server.items.add(hour.when.id, form)
        on.close()
      }
    >
      <h2>"New item for {hour.when.start_text()}"</h2>
      <ItemFields draft={edit @draft}/>
      if @draft.details.value() is some(entered) {
        <Outlook hour={hour} added={entered}/>
      } else {
        <p class="alert">
          "If time runs short, the lowest priorities are shortened and then dropped."
        </p>
      }
      <DialogButtons submit="Add to the hour" on.cancel={on.close()}/>
    </form>
  </dialog.AlertDialog>
}

view Outlook(hour: Sheet, added: Details) {
  live elapsed = station_clock.elapsed_in(hour.when.id)
  live fit = forecast.if_added(hour, added, @elapsed)
  live refusal = refusals.refusal_to_add(hour, added, @elapsed)

  if @refusal is some(reason) {
    <p class="alert danger">{reason}</p>
  } else if hour.phase is :live and not station_clock.is_set {
    // The device's own clock can't say whether the item would be locked.
    <p class="alert" role="status">"Checking the clock."</p>
  } else {
    <p class="alert {fit_tone(@fit)}" role="status">{@fit.summary()}</p>
  }
}

pub view EditDialog(item: ShownItem, on.close) {
  var draft = Draft.of(ItemForm { details: item.details, note: item.note })

  <dialog.AlertDialog class="form-dialog" aria-label="Edit item" on.close={on.close()}>
    <form
      edits={edit @draft}
      key={item.id}
      on.submit={
        await Server.items.update(item.id, form)
        on.close()
      }
    >
      <h2>"Edit item"</h2>
      <ItemFields draft={edit @draft}/>
      <DialogButtons submit="Save" on.cancel={on.close()}/>
    </form>
  </dialog.AlertDialog>
}

view ItemFields(edit draft: Draft<ItemForm>) {
  <Field label="Title" value={edit @draft.details.title} required autofocus autocomplete="off"/>
  <div class="fields">
    <label>
      "Kind"
      <select value={edit @draft.details.kind}>
        for kind in Kind.all { <option value={kind.name}>{kind.label}</option> }
      </select>
    </label>
    <label>
      "Priority"
      <select value={edit @draft.details.priority}>
        for priority in Priority.all { <option value={priority.name}>{priority.label}</option> }
      </select>
    </label>
  </div>
  <div class="fields">
    <Field
      label="Full length"
      value={edit @draft.details.full}
      placeholder="m:ss"
      required
      autocomplete="off"
    />
    <Field
      label="Short version"
      value={edit @draft.details.short}
      placeholder="m:ss, if it has one"
      autocomplete="off"
    />
    <Field
      label="Fixed start"
      value={edit @draft.details.fixed_start}
      placeholder="m:ss past the hour"
      autocomplete="off"
    />
  </div>
  <div>
    <label>
      "Note for the presenter"
      <textarea
        value={edit @draft.note}
        placeholder="A cue to read, or a guest's number"
      ></textarea>
    </label>
    <small class="muted">"Only you, the hour's presenter and the managers can read this."</small>
  </div>
}
