// What becomes of a designer's typing in a draft's forms.
import test_tabs { css }
import server/scenarios
import ./drafts { version_of }
import ./main { play }
import ./sample { draft_of_sample }

with scenarios, test_tabs

// ## Escape

const question = "Discard what you typed?"

test "Escape closes an untouched form, and asks before it drops a summary" {
  play(() => {
    (dana, _, id) = draft_of_sample()
    (version, tab) = (version_of(dana, id), dana.open_tab("/drafts/{id}"))
    tab.click("Title and summary")
    tab.press("escape")
    expect tab.count(css("dialog")) == 0

    tab.click("Title and summary")
    tab.type("Summary", "Swords hit softer")
    tab.press("escape")
    expect tab.is_visible(question)
    tab.click("Keep editing")
    expect tab.value("Summary") == "Swords hit softer"

    tab.press("escape")
    tab.click("Discard")
    expect tab.count(css("dialog")) == 0 and version_of(dana, id) == version
  })
}
