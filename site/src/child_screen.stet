// One child, as their parents and their teacher see them.
import ../../src/lists
import ./layout { Shell }
import ./week_tab { WeekTab }

view ChildScreen(id: Text) at "/children/{id}" in Shell {
  live week = await Server.lists.this_week(id)

  <title>{@week.child_name}</title>
  <hgroup>
    <h1>{@week.child_name}</h1>
    <p>
      if @week.taught_class_id is some(class_id) {
        <a href="/classes/{class_id}">{@week.class_name}</a>
      } else {
        {@week.class_name}
      }
    </p>
  </hgroup>
  <WeekTab week={@week}/>
}
