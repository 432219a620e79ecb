// An hour drawn to scale, as a bar or as a studio clock face.
import ../../share/hours { hour_seconds }
import ../../share/length { minutes }
import ../../share/segments { Segment, Use }
import ../../share/sheet { Sheet }
import ./station_clock

pub view HourBar(hour: Sheet) {
  <div class="bar" aria-hidden="true">
    for i, part in segments.of(hour) key i {
      <span
        class="use-{part.use.name}"
        style.flex-grow="{part.seconds}"
        data-tip="{part.title} · {minutes(part.seconds)}"
      ></span>
    }
  </div>
}

pub view HourDial(hour: Sheet) {
  live parts = segments.of(hour)

  <svg class="dial" viewBox="-120 -120 240 240" role="img" aria-label="The hour as a clock face">
    <g transform="rotate(-90)">
      for i, part in @parts key i { <Arc part={part}/> }
    </g>
    for i, part in @parts key i {
      <line class="join" y1="-96" y2="-64" transform="rotate({degrees(part.start)})"/>
    }
    for minute in 0..60 if minute % 15 != 0 {
      <line
        class="tick"
        y1="-102"
        y2={if minute % 5 == 0 { -109 } else { -105 }}
        transform="rotate({minute * 6})"
      />
    }
    <text y="-106">"00"</text>
    <text x="108">"15"</text>
    <text y="107">"30"</text>
    <text x="-108">"45"</text>
    if hour.phase is :live {
      <Hand hour={hour}/>
    } else {
      <text class="time" y="-5">{hour.when.start_text()}</text>
      <text y="17">
        if hour.phase is :over { "is over" } else { "is still to come" }
      </text>
    }
  </svg>
  <dl class="key">
    for use in Use.all {
      <div>
        <dt class="use-{use.name}">{use.label}</dt><dd>{minutes(segments.total(@parts, use))}</dd>
      </div>
    }
    <div class="sum"><dt>"Total"</dt><dd>{minutes(@parts.sum(part => part.seconds))}</dd></div>
  </dl>
}

// The circle's length is counted in seconds, so its one dash covers just this part. Chromium tears
// a dash that starts right on a quarter, as fixed items often do, so each is drawn half a second
// late.
view Arc(part: Segment) {
  <circle
    class="arc use-{part.use.name}"
    r="80"
    pathLength={hour_seconds}
    stroke-dasharray="{part.seconds} {hour_seconds}"
    stroke-dashoffset={-F64(part.start) - 0.5}
  >
    <title>"{part.title} · {minutes(part.seconds)}"</title>
  </circle>
}

view Hand(hour: Sheet) {
  live elapsed = station_clock.elapsed_in(hour.when.id)

  <line class="hand" y1="-100" y2="-58" transform="rotate({degrees(@elapsed)})"/>
  <text class="time" y="-5">{hour.when.clock_text(@elapsed)}</text>
  <text y="17">"station time"</text>
}

fn degrees(seconds: Int) -> F64 { F64(seconds) * 360.0 / F64(hour_seconds) }
