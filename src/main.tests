// Scenes run the real main on a simulated network, disk and clock. helpers.tests has what they
// share.
import test_tabs { css, open_tab }
import server/scenarios
import ./helpers { sign_in_by_form }

// Starts the server and runs a scene. Put any settings that the server needs here, as in "LIMIT=5".
pub fn play(scene: fn()) {
  settings: [Str] = [
    "ADMIN_EMAIL=admin@example.com",
    "ADMIN_PASSWORD=a-password",
    "SMTP={scenarios.mail_relay_address("smtp")}",
    "MAIL_FROM=app@example.com",
    "SITE_URL=https://app.example",
  ]

  scenarios.run(main, settings: settings, scene)
}

test "the example in README.md runs as it's written" with scenarios, test_tabs {
  play(() => {
    tab = open_tab("/")
    sign_in_by_form(tab, "admin", "a-password")
    tab.click("New class")
    tab.type("Class name", "Oaks")
    tab.type("Words in a weekly list", "3")
    tab.click("Make class")
    tab.type("Words to add", "ant, bee, cat, dog, eel")
    for target in ["Add words", "Families", "Add children"] { tab.click(target) }
    tab.type("Names, one on each line", "Mia")
    for target in ["Add to class", "Overview", "Mia"] { tab.click(target) }
    expect tab.texts(css(".paper .spelling")) == ["ant", "bee", "cat"]

    for target in ["Start the test", "ant is right", "cat is right"] { tab.click(target) }
    for target in ["Finish the test", "Save marks"] { tab.click(target) }
    expect tab.is_visible("2 out of 3")
    tab.click("See this week's list")
    expect tab.texts(css(".paper .spelling")) == ["bee", "dog", "eel"]
  })
}
