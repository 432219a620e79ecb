// The forms that add an item and edit one.
import editing { Draft }
import widgets/dialog
import ../../share/details { Details, Kind, Priority }
import ../../share/forecast
import ../../share/sheet { Sheet, ShownItem }
import ../../src/items
import ./item_parts { fit_tone }
import ./layout { DialogButtons, Field }

pub view AddDialog(hour: Sheet, on.close) {
  var draft = Draft<Details>.blank().preset((edit new) => {
    new.kind.set(:recording)
    new.priority.set(:normal)
  })

  <dialog.AlertDialog class="form-dialog" aria-label="New item" on.close={on.close()}>
    <form
      edits={edit @draft}
      key={hour.when.id}
      on.submit={
        _ = await Server.items.add(hour.when.id, form)
        on.close()
      }
    >
      <h2>"New item for {hour.when.start_text()}"</h2>
      <DetailsFields draft={edit @draft}/>
      if @draft.value() is some(entered) {
        fit = forecast.if_added(hour, entered)
        <p class="alert {fit_tone(fit)}" role="status">{fit.summary()}</p>
      } else {
        <p class="alert">
          "If time runs short, the lowest priorities are shortened and then dropped."
        </p>
      }
      <DialogButtons submit="Add to the hour" on.cancel={on.close()}/>
    </form>
  </dialog.AlertDialog>
}

pub view EditDialog(item: ShownItem, on.close) {
  var draft = Draft.of(item.details)

  <dialog.AlertDialog class="form-dialog" aria-label="Edit item" on.close={on.close()}>
    <form
      edits={edit @draft}
      key={item.id}
      on.submit={
        await Server.items.update(item.id, form)
        on.close()
      }
    >
      <h2>"Edit item"</h2>
      <DetailsFields draft={edit @draft}/>
      <DialogButtons submit="Save" on.cancel={on.close()}/>
    </form>
  </dialog.AlertDialog>
}

view DetailsFields(edit draft: Draft<Details>) {
  <Field label="Title" value={edit @draft.title} required autofocus autocomplete="off"/>
  <div class="fields">
    <label>
      "Kind"
      <select value={edit @draft.kind}>
        for kind in Kind.all { <option value={kind.name}>{kind.label}</option> }
      </select>
    </label>
    <label>
      "Priority"
      <select value={edit @draft.priority}>
        for priority in Priority.all { <option value={priority.name}>{priority.label}</option> }
      </select>
    </label>
  </div>
  <div class="fields">
    <Field
      label="Full length"
      value={edit @draft.full}
      placeholder="m:ss"
      required
      autocomplete="off"
    />
    <Field
      label="Short version"
      value={edit @draft.short}
      placeholder="m:ss, if it has one"
      autocomplete="off"
    />
  </div>
}
