// The small pieces that describe an item, wherever it's listed.
import icons { Icon }
import locale
import ../../share/details { Details, Priority }
import ../../share/forecast { Fit }
import ../../share/hours { HourTime }
import ../../share/locks { Lock }
import ../../share/sheet { ShownItem, Status }

pub fn hour_text(when: HourTime) -> Text {
  "{locale.date(when.date, :month_and_day)}, {when.start_text()}"
}

pub view ItemHeading(item: ShownItem) {
  <div class="heading">
    <strong>{item.details.title}</strong>
    <small>
      <Icon name={if item.details.kind is :live { icons.mic } else { icons.disc_3 }}/>
      "{item.details.kind.label} · {item.details.lengths_text()} · "
      <span class.mine={item.is_mine}>
        if item.is_mine { "Yours" } else { {item.producer} }
      </span>
    </small>
    if item.details.fixed_start is some(start) {
      <small class="fixed-start"><Icon name={icons.pin}/>"Fixed at {start}"</small>
    }
    if item.is_mine and item.is_locked_in_live_hour {
      <small><span class="warning">{Lock.in_live_hour.reason}</span></small>
    }
    if not item.note.is_blank() {
      <details><summary><small class="note">{item.note}</small></summary></details>
    }
  </div>
}

// Says how far a fixed item's line is from its fixed start, if it's out at all.
pub view Punctuality(item: Details, start: Int) {
  if item.mistiming(start) is some(words) { <span class="badge warning mistimed">{words}</span> }
}

// The bars rise with the priority, like a signal meter's.
pub view PriorityMeter(priority: Priority) {
  <span class="priority">
    <span class="bars" aria-hidden="true">
      for bar in 0..4 { <i class.lit={bar <= priority.rank}></i> }
    </span>
    {priority.label}
  </span>
}

table tone(status: Status) -> Literal {
  :planned            => "success"
  :shortened          => "warning"
  :dropped or :pulled => "danger"
  :on_air             => "on-air"
  :aired              => ""
}

pub view StatusBadge(status: Status) { <span class="badge {tone(status)}">{status.label}</span> }

// The color shows what adding an item would cost.
pub fn fit_tone(fit: Fit) -> Literal {
  has_cost = fit.others.has_cuts() or fit.late_by > 0 or not fit.others.delays.is_empty()
  if fit.status is :planned and (has_cost or fit.is_locked) { "warning" } else { tone(fit.status) }
}
