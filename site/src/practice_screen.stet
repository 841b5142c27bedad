// Look, cover, write, check, for a child to do by themselves during the week. Nothing is saved.
import icons { Icon }
import ../../share/typing { tidy }
import ../../src/lists
import ../../src/words { Word }
import ./layout { BackLink, Shell }

view PracticeScreen(id: Text) at "/children/{id}/practice" in Shell {
  live week = await Server.lists.this_week(id)
  live entries = @week.list.entries
  var done = 0

  <title>"{@week.child_name}'s practice"</title>
  <div class="stack one-column">
    <BackLink href="/children/{id}">{@week.child_name}</BackLink>
    <hgroup>
      <h1>"Look, cover, write, check"</h1>
      <p>"This is just for practice, so mistakes don't count."</p>
    </hgroup>
    <div class="card stack flashcard">
      if @entries.get(@done) is some(entry) {
        <small class="muted">"Word {@done + 1} of {@entries.size}"</small>
        <Flashcard word={entry.word} key={entry.word.spelling} on.done={@done += 1}/>
      } else if @entries.is_empty() {
        <h2>"There are no words to practice."</h2>
      } else {
        <Icon name={icons.party_popper} class="cheer"/>
        <h2>"You've practiced every word!"</h2>
        <button autofocus on.click={@done = 0}>"Go again"</button>
      }
    </div>
  </div>
}

type Step = looking | writing | right | wrong(attempt: Text)

view Flashcard(word: Word, on.done) {
  var step = Step.looking

  fn check(attempt: Text) {
    @step = if tidy(attempt) == tidy(word.spelling) { :right } else { :wrong(attempt) }
  }

  if @step is not :writing { <p class="spelling">{word.spelling}</p> }
  match @step {
    :looking => {
      <p class="muted">{word.sentence}</p>
      <button class="primary" autofocus on.click={@step = :writing}>"Cover it"</button>
    }
    :writing => {
      <form data-never-store="" on.submit={check(form)}>
        <input
          name="attempt"
          aria-label="Write the word"
          autocomplete="off"
          autocapitalize="none"
          autocorrect="off"
          spellcheck="false"
          required
          autofocus
        />
        <button class="primary">"Check it"</button>
      </form>
    }
    :right => {
      <p class="success" role="status">"That's right!"</p>
      <button class="primary" autofocus on.click={on.done()}>"Next"</button>
    }
    :wrong(attempt) => {
      <p role="status">"You wrote “{attempt}”. Can you spot the difference?"</p>
      <button class="primary" autofocus on.click={@step = :writing}>"Cover it again"</button>
    }
  }
}
