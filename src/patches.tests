import test_tabs { open_tab }
import server/scenarios
import ./main { play }

test "a visitor to a new server is told that nothing is out yet" with scenarios, test_tabs {
  play(() => {
    expect open_tab("/").is_visible("No patch has been released yet.")
  })
}
