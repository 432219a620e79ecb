// Puts the forecasts into words.
part of forecast

pub fn Forecast.summary(self) -> Text {
  @delays.map(it => "“{it.title}” would be {minutes(it.seconds)} late. ").join("")
    + sentence("Shortens", @shortened)
    + sentence("Drops", @dropped)
    + sentence("Restores", @restored)
    + if @filler == 0 { "Leaves no filler." } else { "Leaves {minutes(@filler)} of filler." }
}

pub fn Fit.summary(self) -> Text {
  if @is_locked {
    return "The hour's log is behind, so it would be locked at once, as one that may have aired."
  }

  lateness = if @late_by > 0 { ", {minutes(@late_by)} late" } else { "" }
  match @status {
    :planned => "Fits in full{lateness}. {@others.summary()}"
    :shortened => "Fits as its short version{lateness}. {@others.summary()}"
    else => "Doesn't fit, so it would be dropped."
  }
}

pub fn Setback.warning(self) -> Text {
  late = @delay() else return "“{@item.details.title}” will be dropped."
  "“{late.title}” will be {minutes(late.seconds)} late."
}

fn sentence(verb: Str, titles: [Text]) -> Text {
  if titles.is_empty() { "" } else { "{verb} “{titles.join("”, “")}”. " }
}
