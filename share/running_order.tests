import ./length { Length }

fn queued(id: Str, full: Int, short: Int = 0) -> Queued {
  full_length = Length { seconds: full }
  Queued {
    id,
    details: Details {
      title: "x",
      kind: :live,
      priority: :normal,
      full: full_length,
      short: Length.of(short),
    },
  }
}

fn times(order: RunningOrder) -> List<(Int, Int)> { order.lines.map(it => (it.start, it.seconds)) }

fn filler_after(seconds: Int) -> HourLog {
  HourLog { aired: [Entry { content: :news, seconds }], on_air: open_filler }
}

test "an empty hour is its news and then filler" {
  expect times(RunningOrder(HourLog(Length { seconds: 180 }), [], 0)) == [(0, 180), (180, 3420)]
}

test "start times skip what's dropped, and allow for what's shortened" {
  queue = [queued("a", 2000), queued("b", 1500), queued("c", 1500, 1400)]
  order = RunningOrder(HourLog(Length { seconds: 180 }), queue, each(0, 1000, 3600))
  expect times(order) == [(0, 180), (180, 2000), (2180, 1400), (3580, 20)]
  expect order.dropped == ["b"] and order.filler() == 20
}

test "an hour that's exactly full has no filler" {
  order = RunningOrder(HourLog(Length { seconds: 180 }), [queued("a", 3420)], 0)
  expect times(order) == [(0, 180), (180, 3420)]
}

test "filler that's on air uses up time as the clock runs" {
  queue = [queued("a", 600)]
  expect times(RunningOrder(filler_after(180), queue, 3000)) == [(0, 180), (180, 2820), (3000, 600)]

  too_late = RunningOrder(filler_after(180), queue, 3001)
  expect times(too_late) == [(0, 180), (180, 3420)] and too_late.dropped == ["a"]
  expect too_late.on_air() is not none
}

test "nothing is on air once the log is full, or only filler could have reached the news" {
  expect RunningOrder(filler_after(3600), [], 100).on_air() is none
  expect RunningOrder(filler_after(180), [], 3600).on_air() is none
  expect RunningOrder(filler_after(180), [queued("a", 3421)], 3600).on_air() is none
  expect RunningOrder(filler_after(180), [queued("a", 3420)], 3600).on_air() is not none
}

test "the first item that's planned goes on air, and filler only if none fits" {
  queue = [queued("long", 900), queued("a", 600, 300), queued("b", 100)]
  expect first_up(queue, 1300) == Entry { content: :item("long"), seconds: 900 }
  expect first_up(queue, 699) == Entry { content: :item("a"), seconds: 300 }
  expect first_up(queue, 100) == Entry { content: :item("b"), seconds: 100 }
  expect first_up(queue, 99) == open_filler and first_up([], 3600) == open_filler
}
