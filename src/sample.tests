import test_tabs { css }
import server/scenarios
import ./helpers { invited }
import ./main { play }

test "a teacher can load a sample class, and a parent can't" with scenarios, test_tabs {
  play(() => {
    tab = invited("tess", :teacher).0.open_tab("/")
    tab.click("Try a sample class")
    tab.click("Words")
    expect tab.is_visible("80 words this year")
    tab.click("Families")
    expect tab.count(css("tbody strong")) == 8
    expect invited("ann").0.send(Server.sample.load()) fails e and e.kind is :forbidden
  })
}
