// The presenter's buttons for what's on air.
import calls { Seen }
import widgets/dialog
import ../../share/details { Details }
import ../../share/forecast
import ../../share/length { Length, minutes }
import ../../share/log { open_filler }
import ../../share/sheet { Cue, Sheet }
import ../../src/studio
import ./filler_press { awaited_by_filler }
import ./station_clock

// A press this many seconds early or late still counts as being on the mark.
const leeway = 3

// `running` is how long the clock says that it has been on air.
pub view StudioControls(hour: Sheet, running: Int) {
  live decision = calls.deciding_on(hour.cue)
  live item = hour.item_of(hour.cue.on_air.content)
  live awaited = awaited_by_filler(hour)

  // The point at which "Skip it" was pressed, while its question is open.
  var skipping: Cue? = none

  fn record(ran: Length) {
    if ran.seconds > running + leeway and not await confirm_early(hour, ran) { return }
    await Server.studio.record(@decision.seen, ran)
  }

  // Without the station's clock there's no telling how late it is, so that asks too.
  fn skip_item() {
    if hour.phase is :live and (running > leeway or not station_clock.is_set) {
      @skipping = hour.cue
    } else {
      await Server.studio.skip(@decision.seen)
    }
  }

  fn finish_skip(cue: Cue, was_filler: Bool) {
    @skipping = none

    // allow(unchecked-edit): The question named this cue's item, and no refresh changes it.
    seen = Seen.of(cue)
    if was_filler {
      await Server.studio.skip_after_filler(seen)
    } else {
      await Server.studio.skip(seen)
    }
  }

  <div class="row controls">
    if @item is some(playing) and playing.details.kind is :recording {
      <Versions
        recording={playing.details}
        cued={hour.cue.on_air.seconds}
        on.log={await record(value)}
      />
    } else {
      if @awaited is some((next, ran)) {
        <button class="primary" on.click={await record(ran)}>
          "Start “{next.details.title}” at {minutes(next.details.earliest_start())}"
        </button>
      }
      // Waiting a moment keeps a double click from ending the next item too.
      <button
        class.primary={@awaited is none}
        disabled={running < leeway or not station_clock.is_set}
        on.click={if Length.of(running) is some(ran) { await record(ran) }}
      >
        if hour.phase is :over { "Ran up to the news" } else { "Ended now" }
        " · {minutes(max(0, running))}"
      </button>
      <TypedLength hour={hour} key={hour.cue.start} on.log={await record(value)}/>
    }
    if @item is not none {
      <div class="row end">
        <button
          class="ghost"
          on.click={await Server.studio.play_instead(@decision.seen, open_filler)}
        >
          "Filler instead"
        </button>
        <button class="ghost" on.click={await skip_item()}>"Skip it"</button>
      </div>
    }
  </div>
  if @skipping is some(cue) {
    <LateSkipDialog
      title={hour.title_of(cue.on_air.content)}
      since={hour.when.clock_text(cue.start)}
      on.answer={await finish_skip(cue, value)}
      on.close={@skipping = none}
    />
  }
}

// Cancel has the focus, so that a key that's still held down can't put a line in the log.
view LateSkipDialog(title: Str, since: Str, on.answer: Bool, on.close) {
  <dialog.AlertDialog class="form-dialog" aria-label="Skip an item" on.close={on.close()}>
    <div class="stack">
      <h2>"Did the time since {since} go as filler?"</h2>
      <p>
        "“{title}” is dropped either way. If it did, filler is logged until now, and the rest is planned from there. If you're only catching up the log, the next line starts at {since}."
      </p>
      <div class="row answers">
        <button autofocus on.click={on.close()}>"Cancel"</button>
        <button on.click={await on.answer(false)}>"No, just skip it"</button>
        <button class="primary" on.click={await on.answer(true)}>"Yes, it went as filler"</button>
      </div>
    </div>
  </dialog.AlertDialog>
}

fn confirm_early(hour: Sheet, ran: Length) -> Bool {
  end = hour.when.clock_text(hour.cue.start + ran.seconds)
  await dialog.confirm(
    "Log {ran} before it has finished?",
    "That ends at {end}, which is still to come. You can correct a length later, but it stays in the log.",
    accept: "Log it early",
  )
}

view Versions(recording: Details, cued: Int, on.log: Length) {
  <button class.primary={cued == recording.full.seconds} on.click={await on.log(recording.full)}>
    "Played in full · {recording.full}"
  </button>
  if recording.short is some(short) {
    <button class.primary={cued == short.seconds} on.click={await on.log(short)}>
      "Played short · {short}"
    </button>
  }
}

view TypedLength(hour: Sheet, on.log: Length) {
  var typed: Length? = none

  <form class="typed" on.submit={if @typed is some(ran) { await on.log(ran) }}>
    <input
      aria-label="It really ran"
      placeholder="or type m:ss"
      value={edit @typed}
      required
      autocomplete="off"
    />
    <button>"Log it"</button>
  </form>
  if @typed is some(ran) {
    outcome = forecast.if_on_air_runs(hour, ran.seconds, station_clock.elapsed_in(hour.when.id))
    <p class="what-if" role="status">"At {ran}: {outcome.summary()}"</p>
  }
}
