// The dropped items from every hour, and a producer's own.
import extra/data_table
import ../../share/sheet { ShownItem }
import ../../src/lists
import ./item_actions { ItemDialogs, ItemMenu, PlaceButton }
import ./item_parts { hour_text, ItemHeading, PriorityMeter, StatusBadge }
import ./layout { Shell }

view DroppedScreen() at "/dropped" in Shell {
  live dropped = await Server.lists.dropped()

  <title>"Dropped"</title>
  <hgroup>
    <h1>"Dropped"</h1>
    <p>
      "These gave way so that the news could start on time. Each is its producer's to place again."
    </p>
  </hgroup>
  <ItemTable
    shown={@dropped.sorted_by(item => not item.is_mine)}
    label="Dropped items"
    empty="Nothing is waiting for a new hour."
  />
}

view MyItemsScreen() at "/mine" in Shell {
  live mine = await Server.lists.mine()

  <title>"My items"</title>
  <hgroup>
    <h1>"My items"</h1>
    <p>"Everything of yours that's still to air, and then what aired in the past week."</p>
  </hgroup>
  <ItemTable
    shown={@mine.sorted_by(item => item.status is :aired)}
    label="Your items"
    empty="You have no items yet. Open an hour on the schedule to add one."
  />
}

view ItemTable(shown: List<ShownItem>, label: Str, empty: Str) {
  live columns = [
    data_table.column("details.title", "Item", cell_class: "wrap", also_shows: ["producer"]),
    data_table.column("when.id", "Hour", searchable: false),
    data_table.column("details.priority", "Priority"),
    data_table.column("status", "Status"),
    data_table.actions_column("Actions", width: 170),
  ]
  live table = data_table.table(shown, item => item.id, @columns)

  <data_table.DataTable table={@table} label={label} empty={empty}>
    view cell(item, field) {
      match field {
        "details.title" => <ItemHeading item={item}/>
        "when.id" => <a href="/hours/{item.when.id}">{hour_text(item.when)}</a>
        "details.priority" => <PriorityMeter priority={item.details.priority}/>
        "status" if item.is_locked_after_hour => {
          <span
            class="badge warning"
            tabindex="0"
            data-tip="Ask the presenter to finish that hour's log."
          >
            "Not logged"
          </span>
        }
        "status" => <StatusBadge status={item.status}/>
        else => <div class="row-buttons"><PlaceButton item={item}/><ItemMenu item={item}/></div>
      }
    }
  </data_table.DataTable>
  <ItemDialogs shown={shown}/>
}
