// One class, as its teacher sees it.
import widgets/tabs
import ../../src/account
import ../../src/children
import ../../src/classes
import ../../src/overview
import ../../src/words
import ./families_tab { FamiliesTab }
import ./layout { Shell }
import ./overview_tab { OverviewTab }
import ./settings_tab { SettingsTab }
import ./words_tab { WordsTab }

table ClassTab | label: Str {
  overview     | "Overview"
  words        | "Words"
  families     | "Families"
  settings     | "Settings"
}

view ClassScreen(id: Text, edit tab: ClassTab = :overview) at "/classes/{id}" in Shell {
  live summary = await Server.classes.one(id)
  live report = await Server.overview.of_class(id)
  live year = await Server.words.list(id)
  live families = await Server.children.families(id)
  live is_admin = await Server.account.is_admin()
  live settings = @summary.settings

  <title>{@settings.name}</title>
  <hgroup>
    <h1>{@settings.name}</h1>
    <p>"{@summary.teacher} · {@settings.list_length.with_noun("word", "words")} a week"</p>
  </hgroup>
  <tabs.Tabs
    id="class"
    aria-label="Class"
    items={ClassTab.all}
    selected={@tab}
    on.select={@tab = value}
  >
    view label(choice) { {choice.label} }
  </tabs.Tabs>
  <tabs.Panel id="class" class="stack tab-panel">
    match @tab {
      :overview => <OverviewTab class_id={id} report={@report}/>
      :words => <WordsTab class_id={id} year={@year} list_length={@settings.list_length}/>
      :families => <FamiliesTab class_id={id} families={@families}/>
      :settings => <SettingsTab summary={@summary} is_admin={@is_admin}/>
    }
  </tabs.Panel>
}
