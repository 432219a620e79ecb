// One hour, for its producers and its presenter alike.
import icons { Icon }
import locale
import ../../share/hours { HourId }
import ../../share/sheet { Sheet }
import ../../src/sheets
import ./dropped_list { DroppedList }
import ./hour_picture { HourDial }
import ./item_actions { ItemDialogs }
import ./item_forms { AddDialog }
import ./layout { Shell }
import ./order_list { OrderList }
import ./show_forms { ShowMenu }
import ./station_clock
import ./studio_panel { StudioPanel }

view HourScreen(id: HourId) at "/hours/{id}" in Shell {
  live hour = await Server.sheets.get(id)
  live name = "{@hour.when.start_text()} {@hour.show.title}"
  var is_adding = false

  <title>{@name}</title>
  <header>
    <hgroup>
      <h1>{@name}</h1>
      <p>
        <a href="/?date={@hour.when.date}">{locale.date(@hour.when.date, :full)}</a>
        " · with {@hour.presenter}"
      </p>
    </hgroup>
    <Neighbors hour={@hour}/>
    if @hour.may_run { <ShowMenu hour={@hour}/> }
    if @hour.phase != :over {
      <button class="primary" on.click={@is_adding = true}>
        <Icon name={icons.plus}/>"Add an item"
      </button>
    }
  </header>
  <station_clock.Ticking/>
  if @hour.phase != :upcoming and @hour.order.on_air() is some(line) {
    <StudioPanel hour={@hour} line={line}/>
  }
  <div class="hour">
    <div class="stack"><OrderList hour={@hour}/></div>
    <aside class="stack">
      <div class="card stack"><HourDial hour={@hour}/></div>
      <div class="card stack"><DroppedList hour={@hour}/></div>
    </aside>
  </div>
  if @is_adding { <AddDialog hour={@hour} on.close={@is_adding = false}/> }
  <ItemDialogs shown={@hour.items}/>
}

view Neighbors(hour: Sheet) {
  <nav class="row pager" aria-label="Hours">
    if hour.previous is some(earlier) {
      <a
        class="button icon"
        href="/hours/{earlier}"
        aria-label="Previous hour"
        data-tip="Previous hour"
      >
        <Icon name={icons.chevron_left}/>
      </a>
    }
    if hour.next is some(later) {
      <a class="button" href="/hours/{later}">"Next hour"<Icon name={icons.chevron_right}/></a>
    }
  </nav>
}
