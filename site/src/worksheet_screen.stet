// This week's list as a sheet to print, with room to write each word three times.
import icons { Icon }
import ../../src/lists
import ./layout { BackLink, Shell }

view WorksheetScreen(id: Text) at "/children/{id}/worksheet" in Shell {
  live week = await Server.lists.this_week(id)

  <title>"{@week.child_name}'s worksheet"</title>
  <div class="row screen-only">
    <BackLink href="/children/{id}">{@week.child_name}</BackLink>
    <button class="primary end" on.click={Window.print()}>
      <Icon name={icons.printer}/>"Print"
    </button>
  </div>
  <hgroup>
    <h1>"{@week.child_name}'s list {@week.list.number}"</h1>
    <p>
      "Look at the word, cover it, write it and check it. Try each one on three different days."
    </p>
  </hgroup>
  <div class="paper">
    <ol>
      for entry in @week.list.entries key entry.word.spelling {
        <li>
          <span class="spelling">{entry.word.spelling}</span>
          <span class="blanks">
            for _ in 0..3 { <span class="blank"></span> }
          </span>
        </li>
      }
    </ol>
  </div>
}
