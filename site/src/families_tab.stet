// A class's children and their parents.
import calls
import fields
import icons { Icon }
import extra/data_table
import widgets/dialog
import widgets/menus
import widgets/toasts
import ../../src/children { Family, NamedChild }
import ../../src/parents { Parent }
import ./family_forms { AddChildrenDialog, AddParentDialog, RenameDialog }

data FamilyRow { id: Text, name: Text, parents: Text }

FamilyRow is fields.Fields

pub view FamiliesTab(class_id: Text, families: List<Family>) {
  var is_adding = false
  live rows = families.map(family => FamilyRow {
    id: family.child.id,
    name: family.child.name,
    parents: family.parents.map(parent => "{parent.name} {parent.email}").join(" "),
  })

  live columns = [
    data_table.column("name", "Child"),
    data_table.column("parents", "Parents"),
    data_table.actions_column("Actions", width: 190),
  ]
  live table = data_table.table(@rows, row => row.id, @columns, default_sort: "name")

  <data_table.DataTable table={@table} label="Families" empty="There are no children yet.">
    view buttons() {
      <button class="primary" on.click={@is_adding = true}>
        <Icon name={icons.plus}/>"Add children"
      </button>
    }
    view cell(row, field) {
      family = families.first_where(it => it.child.id == row.id) else return
      match field {
        "name" => <strong>{row.name}</strong>
        "parents" => <Parents family={family}/>
        else => <ChildActions child={family.child}/>
      }
    }
  </data_table.DataTable>
  if @is_adding {
    <AddChildrenDialog class_id={class_id} on.close={@is_adding = false}/>
  }
}

view Parents(family: Family) {
  <div>
    if family.parents.is_empty() { <span class="badge warning">"No parent yet"</span> }
    for parent in family.parents { <ParentLine child={family.child} parent={parent}/> }
  </div>
}

view ParentLine(child: NamedChild, parent: Parent) {
  <div class="row parent">
    <span>{parent.name} " " <small class="muted">{parent.email}</small></span>
    if parent.is_disabled {
      <span class="badge warning">"Disabled"</span>
    } else if parent.is_invited {
      <span class="badge">"Invited"</span>
      <button
        class="link small"
        aria-label="Invite again: {parent.name}"
        on.click={
          await Server.parents.invite_again(child.id, parent.id)
          toasts.show("A new invitation is on its way to {parent.email}.", kind: :success)
        }
      >
        "Invite again"
      </button>
    }
    <button
      class="ghost icon small"
      aria-label="Remove {parent.name} from {child.name}"
      on.click={
        if await dialog.confirm(
          "Stop {parent.name} seeing {child.name}'s lists?",
          accept: "Remove",
          is_destructive: true,
        ) {
          await Server.parents.remove(child.id, parent.id)
        }
      }
    >
      <Icon name={icons.x}/>
    </button>
    if parent.is_disabled {
      <small class="muted">"They can't sign in until an admin enables them."</small>
    }
  </div>
}

view ChildActions(child: NamedChild) {
  live decision = calls.deciding_on(child)
  var is_adding_parent = false
  var is_renaming = false

  action remove() {
    skip if running

    detail = "Their lists and their progress will be deleted for good."
    if await dialog.confirm(
      "Remove {child.name}?",
      detail,
      accept: "Remove",
      is_destructive: true,
    ) {
      await Server.children.remove(@decision.seen)
    }
  }

  <div class="row child-actions">
    <button
      class="small"
      aria-label="Add parent for {child.name}"
      on.click={@is_adding_parent = true}
    >
      "Add parent"
    </button>
    <menus.Menu class="ghost icon small" aria-label="More for {child.name}">
      view label() { <Icon name={icons.ellipsis}/> }
      <menus.MenuItem on.click={@is_renaming = true}>"Rename"</menus.MenuItem>
      <menus.MenuItem on.click={remove()}>"Remove from class"</menus.MenuItem>
    </menus.Menu>
  </div>
  if @is_adding_parent {
    <AddParentDialog child={child} on.close={@is_adding_parent = false}/>
  }
  if @is_renaming {
    <RenameDialog child={child} on.close={@is_renaming = false}/>
  }
}
