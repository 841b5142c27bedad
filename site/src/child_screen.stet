// One child, as their parents and their teacher see them.
import widgets/tabs
import ../../src/lists
import ../../src/reports
import ./history_tab { HistoryTab }
import ./layout { Shell }
import ./progress_tab { ProgressTab }
import ./week_tab { WeekTab }

table ChildTab | label: Str {
  week         | "This week"
  progress     | "Progress"
  history      | "Past lists"
}

view ChildScreen(id: Text, edit tab: ChildTab = :week) at "/children/{id}" in Shell {
  live week = await Server.lists.this_week(id)
  live past = await Server.lists.past(id)
  live report = await Server.reports.of_child(id)

  <title>{@week.child_name}</title>
  <hgroup>
    <h1>{@week.child_name}</h1>
    <p>
      if @week.taught_class_id is some(class_id) {
        <a href="/classes/{class_id}">{@week.class_name}</a>
      } else {
        {@week.class_name}
      }
    </p>
  </hgroup>
  <tabs.Tabs
    id="child"
    aria-label="Child"
    items={ChildTab.all}
    selected={@tab}
    on.select={@tab = value}
  >
    view label(choice) { {choice.label} }
  </tabs.Tabs>
  <tabs.Panel id="child" class="stack tab-panel">
    match @tab {
      :week => <WeekTab week={@week}/>
      :progress => <ProgressTab child_id={id} report={@report} past={@past}/>
      :history => <HistoryTab child_id={id} past={@past}/>
    }
  </tabs.Panel>
}
