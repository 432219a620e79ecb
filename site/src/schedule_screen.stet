// One day's hours.
import icons { Icon }
import locale
import time
import ../../src/schedule { Day }
import ./layout { Shell }
import ./show_forms { ScheduleDialog }

view ScheduleScreen(date: time.Date? = none) at "/" in Shell {
  live day = await Server.schedule.day(date)
  var is_scheduling = false

  <title>"Schedule"</title>
  <header>
    <hgroup><h1>"Schedule"</h1><p>{locale.date(@day.date, :full)}</p></hgroup>
    <DayPicker day={@day}/>
    if @day.may_schedule {
      <button class="primary" on.click={@is_scheduling = true}>
        <Icon name={icons.plus}/>"Schedule a show"
      </button>
    }
  </header>
  if @is_scheduling {
    <ScheduleDialog
      date={if @day.date < @day.today { @day.today } else { @day.date }}
      on.close={@is_scheduling = false}
    />
  }
  if @day.hours.is_empty() { <p class="empty">"Nothing is scheduled for this day."</p> }
  <ul class="list">
    for hour in @day.hours key hour.when.id {
      <li>
        <time>{hour.when.start_text()}</time>
        <a href="/hours/{hour.when.id}">"{hour.title}, with {hour.presenter}"</a>
      </li>
    }
  </ul>
}

view DayPicker(day: Day) {
  <nav class="row pager" aria-label="Days">
    if day.date.plus_days(-1) is some(earlier) {
      <a class="button icon" href="/?date={earlier}" aria-label="Previous day">
        <Icon name={icons.chevron_left}/>
      </a>
    }
    <a class="button" href="/">"Today"</a>
    if day.date.plus_days(1) is some(later) {
      <a class="button icon" href="/?date={later}" aria-label="Next day">
        <Icon name={icons.chevron_right}/>
      </a>
    }
  </nav>
}
