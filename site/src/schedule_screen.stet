// One day's hours.
import icons { Icon }
import locale
import router
import time
import ../../share/length { minutes }
import ../../share/sheet { Sheet }
import ../../src/schedule { Day }
import ./hour_picture { HourBar }
import ./layout { Shell }
import ./show_forms { ScheduleDialog }

view ScheduleScreen(date: time.Date? = none) at "/" in Shell {
  live day = await Server.schedule.day(date)
  var is_scheduling = false

  <title>"Schedule"</title>
  <header>
    <hgroup>
      <h1>"Schedule"</h1>
      <p>"{locale.date(@day.date, :full)} · {@day.zone.replace("_", " ")} time"</p>
    </hgroup>
    <DayPicker day={@day}/>
    if @day.may_schedule {
      <button class="primary" on.click={@is_scheduling = true}>
        <Icon name={icons.plus}/>"Schedule a show"
      </button>
    }
  </header>
  if @is_scheduling {
    <ScheduleDialog
      date={if @day.date < @day.today { @day.today } else { @day.date }}
      on.close={@is_scheduling = false}
    />
  }
  if @day.hours.is_empty() {
    <div class="empty">
      <Icon name={icons.radio_tower}/>
      <h2>"Nothing is scheduled for this day."</h2>
      <p>"Once a presenter schedules a show, producers can add items to its hours."</p>
    </div>
  }
  <ul class="hours">
    for hour in @day.hours key hour.when.id { <li><HourCard hour={hour}/></li> }
  </ul>
}

view HourCard(hour: Sheet) {
  dropped = hour.items.count(item => item.status.is_dropped)
  shortened = hour.items.count(item => item.status is :shortened)

  <a class="hour" class.live={hour.phase is :live} href="/hours/{hour.when.id}">
    <time>{hour.when.start_text()}</time>
    <div class="show"><strong>{hour.show.title}</strong><small>"with {hour.presenter}"</small></div>
    <div class="contents">
      <HourBar hour={hour}/>
      <small>
        {(hour.items.size - dropped).with_noun("item", "items")}
        " · {minutes(hour.order.filler())} of filler"
        if shortened > 0 { " · " <span class="warning">"{shortened} shortened"</span> }
        if dropped > 0 { " · " <span class="danger">"{dropped} dropped"</span> }
      </small>
    </div>
    <div class="state">
      match (hour.phase, hour.order.on_air()) {
        (:upcoming, _) => <span class="badge primary">"To come"</span>
        (:live, _) => <span class="badge on-air">"On air"</span>
        (:over, some(_)) => <span class="badge warning">"Log unfinished"</span>
        (:over, none) => <span class="badge">"Aired"</span>
      }
    </div>
  </a>
}

view DayPicker(day: Day) {
  <nav class="row pager" aria-label="Days">
    if day.date != day.today { <a class="button ghost" href="/">"Today"</a> }
    if day.date.plus_days(-1) is some(earlier) {
      <a class="button icon" href="/?date={earlier}" aria-label="Previous day">
        <Icon name={icons.chevron_left}/>
      </a>
    }
    <input
      type="date"
      aria-label="Day"
      value={day.date}
      on.change={router.replace("/?date={value}")}
    />
    if day.date.plus_days(1) is some(later) {
      <a class="button icon" href="/?date={later}" aria-label="Next day">
        <Icon name={icons.chevron_right}/>
      </a>
    }
  </nav>
}
