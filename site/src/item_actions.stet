// What a producer can do to an item from any list. The dialogs belong to the screen and not to a
// row, since a change of plan can move the row to another list while one is open.
import calls
import icons { Icon }
import widgets/dialog
import widgets/menus { MenuItem }
import ../../share/sheet { ShownItem }
import ../../src/items
import ./item_forms { EditDialog }
import ./later_hour { CopyDialog, MoveDialog }

// A copier keeps its item, since it stays open even if that leaves the list.
type Opened = nothing | editor(Text) | mover(Text) | copier(ShownItem)

var opened = Opened.nothing

pub view ItemDialogs(shown: [ShownItem]) {
  live has_item = @opened is :copier(_)
    or shown.any(item => @opened == :editor(item.id) or @opened == :mover(item.id))

  task start_closed { @opened = :nothing }

  // Otherwise the dialog would spring open again if its item came back to this list.
  task close_when_gone {
    run while not @has_item

    @opened = :nothing
  }

  for item in shown {
    if @opened == :mover(item.id) { <MoveDialog item={item} on.close={@opened = :nothing}/> }
    if @opened == :editor(item.id) { <EditDialog item={item} on.close={@opened = :nothing}/> }
  }
  if @opened is :copier(chosen) {
    <CopyDialog
      item={shown.first_where(it => it.id == chosen.id) else chosen}
      on.close={@opened = :nothing}
    />
  }
}

pub view PlaceButton(item: ShownItem) {
  if not (item.may_move and item.status.is_dropped) { return }
  <button
    class="small"
    aria-label="Place {item.details.title} later"
    on.click={@opened = :mover(item.id)}
  >
    <Icon name={icons.corner_down_right}/>"Place later"
  </button>
}

// With `has_more`, the menu also offers its `children`.
pub view ItemMenu(item: ShownItem, has_more: Bool = false, children: view()) {
  live decision = calls.deciding_on(item.placed())
  live title = item.details.title

  action withdraw() {
    skip if running

    if await dialog.confirm(
      "Withdraw “{@title}”?",
      "It will be deleted.",
      accept: "Withdraw it",
      is_destructive: true,
    ) {
      await Server.items.withdraw(@decision.seen)
    }
  }

  <menus.Menu class="ghost icon small" aria-label="Actions for {@title}">
    view label() { <Icon name={icons.ellipsis}/> }
    if has_more { children() }
    if item.may_edit {
      <MenuItem on.click={@opened = :editor(item.id)}>"Edit"</MenuItem>
    }
    <MenuItem on.click={@opened = :copier(item)}>"Copy to a later hour"</MenuItem>
    if item.may_move {
      <MenuItem on.click={@opened = :mover(item.id)}>"Move to a later hour"</MenuItem>
      <MenuItem on.click={withdraw()}>"Withdraw"</MenuItem>
    }
  </menus.Menu>
}
