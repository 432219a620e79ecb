// An hour's running order, from its news to the next.
import ../../share/length { Length }
import ../../share/sheet { Sheet }
import ./item_actions { ItemMenu }
import ./items_to_come { ItemsToCome }
import ./line_row { LineRow, NextNewsRow }
import ./presenter_actions { CorrectButton }

pub view OrderList(hour: Sheet) {
  live lines = hour.order.lines

  <div class="order" class.correctable={hour.may_run and hour.cue.start > 0}>
    <ul aria-label="So far">
      // The log's lines come first, so their positions here are the log's own.
      for i, line in @lines key i {
        if line.progress is :to_come { continue }
        <li>
          <LineRow hour={hour} line={line}>
            if hour.may_run
                and line.start < hour.cue.start
                and Length.of(line.seconds) is some(ran) {
              <CorrectButton hour={hour} line={i} title={hour.title_of(line.content)} ran={ran}/>
            }
            if hour.item_of(line.content) is some(item) { <ItemMenu item={item} key={item.id}/> }
          </LineRow>
        </li>
      }
    </ul>
    <ItemsToCome hour={hour}/>
    if @lines.last() is some(last) and last.content is :filler and last.progress is :to_come {
      <LineRow hour={hour} line={last}/>
    }
    <NextNewsRow hour={hour}/>
  </div>
}
