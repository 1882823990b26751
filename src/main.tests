// Scenes run the real main on a simulated network, disk and clock.
import test_tabs { css, open_tab }
import server/scenarios
import ./scene_helpers { joined, note_on, sign_in_by_form }  // `joined` is for stet eval.

// Starts the server and runs a scene. Put any settings that the server needs here, as in "LIMIT=5".
pub fn play(scene: fn()) {
  settings: [Str] = [
    "ADMIN_EMAIL=admin@example.com",
    "ADMIN_PASSWORD=a-password",
    "SMTP={scenarios.mail_relay_address("smtp")}",
    "MAIL_FROM=app@example.com",
    "SITE_URL=https://app.example",
  ]

  scenarios.run(main, settings: settings, scene)
}

test "README.md's steps release a weaker sword" with scenarios, test_tabs {
  play(() => {
    tab = open_tab("/")
    tab.click("Sign in")
    sign_in_by_form(tab, "admin", "a-password")
    for label in ["Drafts", "Start from a sample game"] { tab.click(label) }
    for label in ["Preview for release", "Release patch 1", "Release"] { tab.click(label) }

    tab.click("Drafts")
    tab.type("New draft's title", "Dull blades")
    for label in ["Start a draft", "Edit Sword"] { tab.click(label) }
    tab.type("Damage", "11")
    tab.click("Save to draft")
    for label in ["Preview for release", "Release patch 2", "Release"] { tab.click(label) }

    visitor = open_tab("/", browser: "private")
    expect visitor.is_visible("Sign in") and visitor.title() == "Patch 2: Dull blades"
    expect visitor.texts(css(".note h3")) == ["Sword"]
    expect note_on(visitor, "Sword") == [
      "Weaker", "Damage 12 → 11 (−1)",
      "vs Dire Wolf", "2 hits → 3 hits",
      "vs Stone Golem", "12 hits → 16 hits",
      "vs Troll", "3 hits → 4 hits",
      "vs Ember Drake", "18 hits → 20 hits",
    ]
  })
}
