// The first screen, which has a teacher's classes.
import icons { Icon }
import router
import widgets/dialog
import ../../src/account
import ../../src/classes { ClassSummary }
import ./layout { DialogButtons, Field, Shell }

view HomeScreen() at "/" in Shell {
  live is_teacher = await Server.account.is_teacher()
  live taught = await Server.classes.mine()

  if @is_teacher { <Classes taught={@taught}/> }
}

view Classes(taught: List<ClassSummary>) {
  var is_adding = false

  <header>
    <h1>"Your classes"</h1>
    <button class="primary" on.click={@is_adding = true}>
      <Icon name={icons.plus}/>"New class"
    </button>
  </header>
  if taught.is_empty() {
    <p class="empty">"Make a class, enter the year's words, and then add the children."</p>
  }
  <div class="cards">
    for summary in taught { <ClassCard summary={summary}/> }
  </div>
  if @is_adding { <NewClassDialog on.close={@is_adding = false}/> }
}

view ClassCard(summary: ClassSummary) {
  <a class="card stack" href="/classes/{summary.id}" aria-label={summary.settings.name}>
    <hgroup><h2>{summary.settings.name}</h2><p>{summary.teacher}</p></hgroup>
    <div class="row"><span class="badge">"{summary.settings.list_length} a week"</span></div>
  </a>
}

view NewClassDialog(on.close) {
  <dialog.Dialog aria-label="Make a class" on.close={on.close()}>
    <form
      on.submit={
        id = await Server.classes.add(form)
        router.push("/classes/{id}?tab=words")
      }
    >
      <h2>"Make a class"</h2>
      <Field label="Class name" name="name" required autofocus autocomplete="off"/>
      <Field label="Words in a weekly list" name="list_length" type="number" value="10" required/>
      <DialogButtons accept="Make class" on.cancel={on.close()}/>
    </form>
  </dialog.Dialog>
}
