// What's on air, how it's doing against the clock, and what an overrun will cost.
import ../../share/forecast
import ../../share/hours { hour_seconds }
import ../../share/length { minutes }
import ../../share/running_order { Line }
import ../../share/sheet { Sheet }
import ./item_parts { Punctuality }
import ./station_clock
import ./studio_controls { StudioControls }

pub view StudioPanel(hour: Sheet, line: Line) {
  live elapsed = station_clock.elapsed_in(hour.when.id)
  live running = @elapsed - hour.cue.start
  live item = hour.item_of(line.content)
  live is_recording = @item?.details.kind == :recording

  // Filler has no length to run over, and a recording ends by itself.
  live can_overrun = hour.phase is :live and line.content is not :filler and not @is_recording
  live is_overrunning = @can_overrun and @running > line.seconds
  live delays_fixed_item =
    @can_overrun and @running > 0 and fixed_starts(hour).any(it => it.seconds < @elapsed)

  <div role="region" class="studio dark" class.overrunning={@is_overrunning} aria-label="Studio">
    <div class="now">
      <div class="what">
        <div class="row">
          if hour.phase is :live {
            <span class="badge on-air">"On air"</span>
          } else {
            <span class="badge warning">"Log unfinished"</span>
          }
          if @item?.details.short?.seconds == hour.cue.on_air.seconds {
            <span class="badge warning">"Short version"</span>
          }
          if @item is some(playing) and playing.details.fixed_start is some(start) {
            <span class="badge">"Fixed at {start}"</span>
            <Punctuality item={playing.details} start={line.start}/>
          }
          if not station_clock.is_set { <span class="badge warning">"Checking the clock"</span> }
        </div>
        <h2>{hour.title_of(line.content)}</h2>
        <p class="muted"><Timing hour={hour} line={line}/></p>
      </div>
      if hour.phase is :live {
        <dl>
          if @running < 0 {
            <Countdown label="Starts in" seconds={-@running}/>
          } else if line.content is :filler {
            <Countdown label="Running for" seconds={@running}/>
          } else if @running > line.seconds {
            <Countdown
              label={if @is_recording { "Since it ended" } else { "Over by" }}
              seconds={@running - line.seconds}
            />
          } else {
            <Countdown label="Still to run" seconds={line.seconds - @running}/>
          }
          <FixedCountdown hour={hour} elapsed={@elapsed}/>
          <Countdown label="To the news" seconds={hour_seconds - @elapsed}/>
        </dl>
      }
    </div>
    if hour.phase is :live and line.seconds > 0 {
      <div class="track">
        <div style.width="{(@running * 100 / line.seconds).clamp(0, 100)}%"></div>
      </div>
    }
    // The buttons come first, so that they don't move just as they're about to be pressed.
    if hour.may_run { <StudioControls hour={hour} running={@running}/> }
    if @is_overrunning or @delays_fixed_item {
      <p class="overrun">
        <strong>"If it ends now: "</strong>
        {forecast.if_on_air_runs(hour, max(0, @running), @elapsed).summary()}
      </p>
    }
    if @item is some(playing) and not playing.note.is_blank() { <p class="cue">{playing.note}</p> }
  </div>
}

view Timing(hour: Sheet, line: Line) {
  next = hour.order.lines.first_where(later => later.progress is :to_come)

  "From {hour.when.clock_text(line.start)}"
  if line.content is not :filler {
    ", planned to {hour.when.clock_text(line.start + line.seconds)}"
  }
  " · Next: {hour.title_of(next?.content else :news)}"
}

data Due { title: Text, seconds: Int }

// Returns the fixed items that are still to come, earliest first.
fn fixed_starts(hour: Sheet) -> List<Due> {
  hour.order.lines.filter_map(line => {
    seconds = (try line.fixed_start).seconds
    some(Due { title: hour.title_of(line.content), seconds })
  })
}

// This stays once its time has passed, or the buttons could move just as they're needed.
view FixedCountdown(hour: Sheet, elapsed: Int) {
  starts = fixed_starts(hour)

  if starts.first_where(it => it.seconds >= elapsed) is some(next) {
    <Countdown class="fixed" label="To {next.title}" seconds={next.seconds - elapsed}/>
  } else if starts.first() is some(missed) {
    <Countdown class="fixed" label="Overdue: {missed.title}" seconds={elapsed - missed.seconds}/>
  }
}

view Countdown(label: Str, seconds: Int, ...div) {
  <div ...><dt>{label}</dt><dd>{minutes(seconds)}</dd></div>
}
