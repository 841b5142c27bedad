// One child, as their parents and their teacher see them.
import widgets/tabs
import ../../src/lists
import ../../src/reports
import ./history_tab { HistoryTab }
import ./layout { Shell }
import ./plan_tab { PlanTab }
import ./progress_tab { ProgressTab }
import ./week_tab { WeekTab }

table ChildTab | label: Str {
  week         | "This week"
  progress     | "Progress"
  history      | "Past lists"
  plan         | "Plan"
}

view ChildScreen(id: Text, edit tab: ChildTab = :week) at "/children/{id}" in Shell {
  live week = await Server.lists.this_week(id)
  live past = await Server.lists.past(id)
  live report = await Server.reports.of_child(id)
  live offered = ChildTab.all.filter(it => it != :plan or @week.taught_class_id is not none)
  live shown = if @offered.has(@tab) { @tab } else { ChildTab.week }

  <title>{@week.child_name}</title>
  <hgroup>
    <h1>{@week.child_name}</h1>
    <p>
      if @week.taught_class_id is some(class_id) {
        <a href="/classes/{class_id}">{@week.class_name}</a>
      } else {
        {@week.class_name}
      }
    </p>
  </hgroup>
  <tabs.Tabs
    id="child"
    aria-label="Child"
    items={@offered}
    selected={@shown}
    on.select={@tab = value}
  >
    view label(choice) { {choice.label} }
  </tabs.Tabs>
  <tabs.Panel id="child" class="stack tab-panel">
    match @shown {
      :week => <WeekTab week={@week}/>
      :progress => <ProgressTab child_id={id} report={@report} past={@past}/>
      :history => <HistoryTab child_id={id} past={@past}/>
      :plan => <PlanTab week={@week}/>
    }
  </tabs.Panel>
}
