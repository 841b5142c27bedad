// The dialogs in which a teacher adds children and parents, and renames a child.
import editing { Draft }
import widgets/dialog
import ../../src/children { NamedChild }
import ../../src/parents
import ./layout { DialogButtons, Field }

pub view AddChildrenDialog(class_id: Text, on.close) {
  <dialog.Dialog aria-label="New children" on.close={on.close()}>
    <form
      on.submit={
        await Server.children.add(class_id, form)
        on.close()
      }
    >
      <h2>"Add children"</h2>
      <label>
        "Names, one on each line" <textarea name="names" rows="6" required autofocus></textarea>
      </label>
      <DialogButtons accept="Add to class" on.cancel={on.close()}/>
    </form>
  </dialog.Dialog>
}

pub view AddParentDialog(child: NamedChild, on.close) {
  <dialog.Dialog aria-label="New parent" on.close={on.close()}>
    <form
      on.submit={
        await Server.parents.add(child.id, form)
        on.close()
      }
    >
      <hgroup>
        <h2>"Add a parent for {child.name}"</h2>
        <p>"We'll email them an invitation, unless they have a current one, or an account."</p>
      </hgroup>
      <Field label="Their name" name="name" required autofocus autocomplete="off"/>
      <Field label="Their email" name="email" type="email" required autocomplete="off"/>
      <DialogButtons accept="Add" on.cancel={on.close()}/>
    </form>
  </dialog.Dialog>
}

pub view RenameDialog(child: NamedChild, on.close) {
  var draft = Draft.of(child.name)

  <dialog.Dialog aria-label="Rename {child.name}" on.close={on.close()}>
    <form
      edits={edit @draft}
      key={child.id}
      on.submit={
        await Server.children.rename(child.id, form)
        on.close()
      }
    >
      <h2>"Rename {child.name}"</h2>
      <Field label="Name" value={edit @draft} required autofocus/>
      <DialogButtons accept="Save" on.cancel={on.close()}/>
    </form>
  </dialog.Dialog>
}
