// A class's settings, and handing it over or deleting it.
import calls
import editing { Draft }
import router
import widgets/dialog
import widgets/toasts
import ../../src/classes { ClassSummary }
import ../../src/people
import ./layout { Field }

pub view SettingsTab(summary: ClassSummary, is_admin: Bool) {
  <div class="columns settings">
    <SettingsForm summary={summary}/>
    <div class="stack">
      if is_admin { <HandOverForm class_id={summary.id}/> }
      <DeleteClass summary={summary}/>
    </div>
  </div>
}

view SettingsForm(summary: ClassSummary) {
  var draft = Draft.of(summary.settings)

  <form
    class="card"
    edits={edit @draft}
    key={summary.id}
    on.submit={
      await Server.classes.update(summary.id, form)
      toasts.show("The settings are saved.", kind: :success)
    }
  >
    <hgroup>
      <h2>"Weekly lists"</h2>
      <p>"A change applies at once, to every list that hasn't been marked."</p>
    </hgroup>
    <Field label="Class name" value={edit @draft.name} required/>
    <Field label="Words in a weekly list" type="number" value={edit @draft.list_length} required/>
    <Field
      label="Lists until a learned word is checked"
      type="number"
      value={edit @draft.check_gap}
      required
    />
    if @draft.check_gap.value() is some(gap) {
      <small class="muted">
        "A word that's learned in list 1 is due for its check in list {1 + gap}."
      </small>
    }
    // A blank or a fraction gets the same message as a number that's out of range.
    <Field
      label="Places kept for new words"
      type="number"
      value={edit @draft.kept_places}
      form-problem={if @draft.kept_places.value() is none { "Choose from 0 to 15 places." }}
      required
    />
    <small class="muted">
      "Checks wait for a later list to make room, in up to half of a child's list. Missed words still come first."
    </small>
    <footer><button class="primary">"Save settings"</button></footer>
  </form>
}

view HandOverForm(class_id: Text) {
  live everyone = Server.people.list()

  <form
    class="card"
    on.submit={
      await Server.classes.hand_over(class_id, form)
      form.reset()
      toasts.show("The class has its new teacher.", kind: :success)
    }
  >
    <h2>"Change the teacher"</h2>
    <label>
      "New teacher"
      <select name="teacher_id" required>
        <option value="">"Choose a teacher"</option>
        for person in (@everyone else []) if person.role != :parent and not person.is_disabled {
          <option value={person.id}>"{person.name} ({person.email})"</option>
        }
      </select>
    </label>
    <footer><button>"Hand over"</button></footer>
  </form>
}

view DeleteClass(summary: ClassSummary) {
  live decision = calls.deciding_on(summary)

  <div class="card stack">
    <hgroup>
      <h2>"When the year is over"</h2>
      <p>
        "Deleting the class removes its words, its children and their lists. Parents keep their accounts."
      </p>
    </hgroup>
    <div class="row">
      <button
        class="danger end"
        on.click={
          question = "Delete {summary.settings.name}?"
          if await dialog.confirm(
            question,
            "This can't be undone.",
            accept: "Delete",
            is_destructive: true,
          ) {
            await Server.classes.delete(@decision.seen)
            router.replace("/")
          }
        }
      >
        "Delete this class"
      </button>
    </div>
  </div>
}
