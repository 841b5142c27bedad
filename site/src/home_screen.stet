// The first screen, which has a parent's children and a teacher's classes.
import avatar { Avatar }
import icons { Icon }
import router
import widgets/dialog
import ../../src/account
import ../../src/classes { ClassSummary }
import ../../src/lists { Week }
import ../../src/sample
import ./layout { DialogButtons, Field, Shell }
import ./list_parts { TimingStatus }

view HomeScreen() at "/" in Shell {
  live is_teacher = await Server.account.is_teacher()
  live taught = await Server.classes.mine()
  live weeks = await Server.lists.of_my_children()

  if @is_teacher { <Classes taught={@taught}/> }
  if not @weeks.is_empty() {
    <h1>"This week's spelling"</h1>
    for week in @weeks key week.list.child_id { <ChildCard week={week}/> }
  } else if not @is_teacher {
    <h1>"Welcome"</h1>
    <p class="empty">"No child is linked to your account. Ask their teacher to add you."</p>
  }
}

view ChildCard(week: Week) {
  <article class="card stack">
    <div class="row">
      <Avatar name={week.child_name}/>
      <hgroup><h2>{week.child_name}</h2><p>{week.class_name}</p></hgroup>
    </div>
    <ul class="chips">
      for entry in week.list.entries key entry.word.spelling {
        <li class="spelling reason-{entry.reason.name}">{entry.word.spelling}</li>
      }
    </ul>
    <div class="row">
      <TimingStatus timing={week.timing} test_day={week.test_day}/>
      <a class="button primary end" href="/children/{week.list.child_id}">
        "Open {week.child_name}'s list"
      </a>
    </div>
  </article>
}

view Classes(taught: List<ClassSummary>) {
  var is_adding = false

  <header>
    <h1>"Your classes"</h1>
    <button class="primary" on.click={@is_adding = true}>
      <Icon name={icons.plus}/>"New class"
    </button>
  </header>
  if taught.is_empty() {
    <div class="empty">
      <p>"Make a class, enter the year's words, and then add the children."</p>
      <button
        on.click={
          id = await Server.sample.load()
          router.push("/classes/{id}")
        }
      >
        "Try a sample class"
      </button>
    </div>
  }
  <div class="cards">
    for summary in taught { <ClassCard summary={summary}/> }
  </div>
  if @is_adding { <NewClassDialog on.close={@is_adding = false}/> }
}

view ClassCard(summary: ClassSummary) {
  <a class="card stack" href="/classes/{summary.id}" aria-label={summary.settings.name}>
    <hgroup><h2>{summary.settings.name}</h2><p>{summary.teacher}</p></hgroup>
    <div class="row">
      <span class="badge">{summary.child_count.with_noun("child", "children")}</span>
      <span class="badge">{summary.word_count.with_noun("word", "words")}</span>
      <span class="badge">"{summary.settings.list_length} a week"</span>
    </div>
  </a>
}

view NewClassDialog(on.close) {
  <dialog.Dialog aria-label="Make a class" on.close={on.close()}>
    <form
      on.submit={
        id = await Server.classes.add(form)
        router.push("/classes/{id}?tab=words")
      }
    >
      <h2>"Make a class"</h2>
      <Field label="Class name" name="name" required autofocus autocomplete="off"/>
      <Field label="Words in a weekly list" name="list_length" type="number" value="10" required/>
      <DialogButtons accept="Make class" on.cancel={on.close()}/>
    </form>
  </dialog.Dialog>
}
