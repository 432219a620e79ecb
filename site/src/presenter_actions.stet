// What the presenter can do to a line of the running order.
import calls
import editing { Draft }
import icons { Icon }
import widgets/dialog
import widgets/menus { MenuItem }
import ../../share/forecast
import ../../share/length { Length, minutes }
import ../../share/log { Entry }
import ../../share/sheet { Sheet, ShownItem }
import ../../src/arranging
import ../../src/studio
import ../../share/hours { hour_seconds }
import ./item_actions { ItemMenu }
import ./layout { DialogButtons, Field }

// An item's menu, with the presenter's choices as well as the producer's.
pub view HourItemMenu(hour: Sheet, item: ShownItem) {
  live decision = calls.deciding_on(hour.cue)
  live may_arrange = hour.may_run and item.status is not :aired | :on_air

  action play(version: Length) {
    skip if running

    replaced = hour.title_of(hour.cue.on_air.content)
    var detail =
      "It starts at {hour.when.clock_text(hour.cue.start)}, as if “{replaced}” hadn't gone out."
    time_left = hour_seconds - hour.cue.start
    if version.seconds > time_left {
      detail += " The news will cut it off, so it gets {minutes(time_left)}."
    }

    if item.details.mistiming(hour.cue.start) is some(words) { detail += " It will be {words}." }
    for setback in forecast.if_played_instead(hour, item, version.seconds) {
      detail += " {setback.warning()}"
    }

    if await dialog.confirm("Play “{item.details.title}” instead?", detail, accept: "Play it") {
      await Server.studio.play_instead(@decision.seen, Entry {
        content: :item(item.id),
        seconds: version.seconds,
      })
    }
  }

  <ItemMenu item={item} has_more={@may_arrange}>
    for version in playable_versions(hour, item) key version.seconds {
      <MenuItem on.click={play(version)}>"Play instead · {version}"</MenuItem>
    }
    is_pulled = item.status is :pulled
    <MenuItem on.click={await Server.arranging.set_pulled(hour.when.id, item.id, not is_pulled)}>
      if is_pulled { "Put it back" } else { "Drop from this hour" }
    </MenuItem>
  </ItemMenu>
}

fn playable_versions(hour: Sheet, item: ShownItem) -> List<Length> {
  if hour.cue.on_air.content is :news { return [] }
  [some(item.details.full), item.details.short]
    .filter_map(version => version)
    .filter(version => item.details.can_be_on_air(version.seconds, hour_seconds - hour.cue.start))
}

// `line` is the position in the log.
pub view CorrectButton(hour: Sheet, line: Int, title: Str, ran: Length) {
  var is_open = false

  <button
    class="ghost icon small"
    aria-label="Correct {title}"
    data-tip="Correct its length"
    on.click={@is_open = true}
  >
    <Icon name={icons.pencil}/>
  </button>
  if @is_open {
    <CorrectDialog hour={hour} line={line} title={title} ran={ran} on.close={@is_open = false}/>
  }
}

view CorrectDialog(hour: Sheet, line: Int, title: Str, ran: Length, on.close) {
  var draft = Draft.of(ran)

  <dialog.Dialog aria-label="Correct the log" on.close={on.close()}>
    <form
      edits={edit @draft}
      key={line}
      on.submit={
        await Server.studio.correct(hour.when.id, line, form)
        on.close()
      }
    >
      <h2>"How long did “{title}” run?"</h2>
      <Field label="Length" value={edit @draft} required autofocus autocomplete="off"/>
      <DialogButtons submit="Save" on.cancel={on.close()}/>
    </form>
  </dialog.Dialog>
}
