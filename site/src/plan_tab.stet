// A child's own plan, beside the list that it gives them.
import editing { Draft }
import icons { Icon }
import locale
import text_search
import widgets/combobox
import widgets/toasts
import ../../src/lists { Week }
import ../../src/plans { OwnAddition, PlanDetails }
import ./layout { Field }
import ./list_parts { ListPaper }
import ./words_tab { PasteFields }

pub view PlanTab(week: Week) {
  live child_id = week.list.child_id

  // The screen can't await this, since it's refused for a parent.
  live details = Server.plans.of_child(@child_id)

  plan = @details else return

  <div class="plan">
    <div class="stack">
      <LengthForm child_id={@child_id} plan={plan}/>
      <StartForm child_id={@child_id} child_name={week.child_name} plan={plan}/>
      <OwnWords child_id={@child_id} child_name={week.child_name} plan={plan}/>
    </div>
    if week.list.entries.is_empty() {
      <p class="empty">"{week.child_name} has no words left to learn, and so has no list."</p>
    } else {
      <ListPaper list={week.list}/>
    }
  </div>
}

view LengthForm(child_id: Text, plan: PlanDetails) {
  var draft = Draft.of(plan.own_length)

  <form
    class="card"
    edits={edit @draft}
    key={child_id}
    on.submit={
      await Server.plans.set_length(child_id, form)
      toasts.show("The length is saved.", kind: :success)
    }
  >
    <hgroup>
      <h2>"Length"</h2>
      <p>
        "Leave this empty to follow the class, which has {plan.class_length.with_noun("word", "words")} a week."
      </p>
    </hgroup>
    <Field label="Words in this child's list" type="number" value={edit @draft}/>
    <footer><button>"Save length"</button></footer>
  </form>
}

view StartForm(child_id: Text, child_name: Text, plan: PlanDetails) {
  var typed = ""
  live options = plan.class_words
    .filter(word => text_search.contains(word, @typed))
    .map(word => combobox.Option { value: word, label: word })

  // allow(unchecked-edit): the field always starts empty, and a pick replaces any earlier one
  <form
    class="card start"
    on.submit={
      await Server.plans.start_at(child_id, form)
      form.reset()
      toasts.show("The start is saved.", kind: :success)
    }
  >
    <hgroup>
      <h2>"Start"</h2>
      <p>
        "Earlier words that {child_name} hasn't been tested on are passed over. Pick the first word to bring them all back."
      </p>
    </hgroup>
    <div>
      <label>
        "Class word to start at"
        <combobox.SearchableSelect
          name="first"
          options={@options}
          no_options="The class has no such word."
          placeholder="Type to search"
          autocapitalize="none"
          on.search={@typed = value}
          required
        />
      </label>
    </div>
    <footer><button>"Start here"</button></footer>
    if plan.passed_over.is_empty() {
      <p class="muted">"No words are passed over."</p>
    } else {
      <h3>"{plan.passed_over.size.with_noun("word", "words")} passed over"</h3>
      <ul class="chips passed-over" tabindex="0" aria-label="Words passed over">
        for word in plan.passed_over { <li class="spelling untried">{word}</li> }
      </ul>
    }
  </form>
}

view OwnWords(child_id: Text, child_name: Text, plan: PlanDetails) {
  var pasted = OwnAddition {}

  <div class="card stack own-words">
    <hgroup>
      <h2>"Own words"</h2>
      <p>"These are for {child_name} alone, and come before the class's."</p>
    </hgroup>
    <form
      on.submit={
        @pasted = OwnAddition {}
        @pasted = await Server.plans.add_words(child_id, form)
        form.reset()
        if not @pasted.added.is_empty() {
          toasts.show("Added {@pasted.added.size.with_noun("word", "words")}.", kind: :success)
        }
      }
    >
      <PasteFields/>
    </form>
    <LeftOut words={@pasted.already_own} why="already {child_name}'s own"/>
    <LeftOut words={@pasted.mastered} why="already mastered"/>
    if plan.own_words.is_empty() {
      <p class="muted">"There are none yet."</p>
    } else {
      <ul class="list">
        for word in plan.own_words key word.spelling {
          <li>
            <div><span class="spelling">{word.spelling}</span><small>{word.sentence}</small></div>
            <button
              class="ghost icon"
              aria-label="Remove {word.spelling}"
              on.click={await Server.plans.remove_word(child_id, word.spelling)}
            >
              <Icon name={icons.x}/>
            </button>
          </li>
        }
      </ul>
    }
  </div>
}

view LeftOut(words: List<Text>, why: Text) {
  if words.is_empty() { return }

  <p class="alert warning" role="alert">"Left out, as {why}: {locale.list(words)}."</p>
}
