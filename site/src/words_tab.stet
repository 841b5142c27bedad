// The year's words, which a teacher adds, corrects and drags into order.
import editing { Draft }
import extra/sortable
import widgets/dialog
import widgets/toasts
import ../../src/words { Addition, Word }
import ./layout { Field }

pub view WordsTab(class_id: Text, year: List<Word>, list_length: Int) {
  var editing: Text? = none

  <AddWordsForm class_id={class_id}/>
  if year.is_empty() {
    <p class="empty">"There are no words yet. You can paste the whole year at once."</p>
  } else {
    <hgroup>
      <h2>"{year.size.with_noun("word", "words")} this year"</h2>
      <p>
        "Each is tested and later checked, so they fill at least {lists_needed(year.size, list_length).with_noun("list", "lists")}."
      </p>
      <p>"Children meet new words in this order. Drag one to move it, or press it to edit it."</p>
    </hgroup>
    <WordBoard
      class_id={class_id}
      year={year}
      group_size={list_length}
      on.choose={@editing = value}
    />
  }
  if year.first_where(word => word.spelling == @editing) is some(word) {
    <WordEditor class_id={class_id} word={word} on.close={@editing = none}/>
  }
}

fn lists_needed(word_count: Int, list_length: Int) -> Int { (2 * word_count).ceil_div(list_length) }

view AddWordsForm(class_id: Text) {
  <form
    class="card"
    on.submit={
      addition = await Server.words.add(class_id, form)
      form.reset()
      offer_undo(class_id, addition)
    }
  >
    <PasteFields/>
  </form>
}

// The inside of a form that adds words.
pub view PasteFields() {
  <label>
    "Words to add"
    <textarea
      name="text"
      rows="3"
      required
      placeholder={"accident, address, answer\nheard: I heard a noise."}
    ></textarea>
  </label>
  <div class="row">
    <small class="muted">
      "Separate words with lines or commas. After a colon, you can add a sentence to read aloud."
    </small>
    <button class="primary end">"Add words"</button>
  </div>
}

action offer_undo(class_id: Text, addition: Addition) {
  overlap if running

  if addition.added.is_empty() { return toasts.show("The class already has those words.") }
  var news = "Added {addition.added.size.with_noun("word", "words")}."
  if not addition.skipped.is_empty() {
    news.add(" Skipped {addition.skipped.size} that the class already has.")
  }

  if await toasts.show_with_button(news, "Undo", kind: :success) {
    await Server.words.remove(class_id, addition.added)
  }
}

view WordBoard(class_id: Text, year: List<Word>, group_size: Int, on.choose: Text) {
  // A dropped word stays where it was put while the server is asked.
  var unsaved: sortable.Move<Text>? = none
  live groups = after_move(year, if save.running { @unsaved } else { none })
    .chunks(group_size)
    .list()
    .map(group => group.list())
  live board = sortable.board(
    @groups,
    word => Text(word.spelling),
    word => Text(word.spelling),
    on.move: save(value),
  )

  action save(dropped: sortable.Move<Text>) {
    queue if running

    // The end of one group is just before the start of the next.
    before = dropped.before
      else @groups[dropped.to.list + 1..].flatten()
        .map(word => Text(word.spelling))
        .first_where(spelling => spelling != dropped.id)
    @unsaved = sortable.Move { ..dropped, before }
    await Server.words.move(class_id, dropped.id, before)
  }

  <div class="word-groups">
    for at, group in @groups key at {
      title = group_title(first: at * group_size + 1, size: group.size)
      <div class="card word-group">
        <h3>{title}</h3>
        <sortable.Column board={@board} index={at} label={title}>
          view row(word) {
            <button
              class="plain"
              aria-label="Edit {word.spelling}"
              on.click={on.choose(word.spelling)}
            >
              <span class="spelling">{word.spelling}</span>
              <small class="muted">{word.sentence}</small>
            </button>
          }
        </sortable.Column>
      </div>
    }
  </div>
}

fn after_move(take year: List<Word>, unsaved: sortable.Move<Text>?) -> List<Word> {
  if unsaved is some(move) { move.apply(edit year, word => Text(word.spelling)) }
  year
}

fn group_title(first: Int, size: Int) -> Text {
  if size == 1 { "Word {first}" } else { "Words {first} to {first + size - 1}" }
}

view WordEditor(class_id: Text, word: Word, on.close) {
  var draft = Draft.of(word)

  <dialog.Dialog aria-label="Edit a word" on.close={on.close()}>
    <form
      edits={edit @draft}
      key={word.spelling}
      on.submit={
        await Server.words.update(class_id, word.spelling, form)
        await on.close()
      }
    >
      <h2>"Edit a word"</h2>
      <Field label="Word" value={edit @draft.spelling} required autofocus/>
      <Field label="Sentence to read aloud" value={edit @draft.sentence}/>
      <small class="muted">"If you change its spelling, it's a new word for every child."</small>
      <footer>
        <button
          type="button"
          class="danger ghost"
          on.click={
            await Server.words.remove(class_id, [word.spelling])
            await on.close()
          }
        >
          "Remove word"
        </button>
        <button type="button" on.click={on.close()}>"Cancel"</button>
        <button class="primary">"Save"</button>
      </footer>
    </form>
  </dialog.Dialog>
}
