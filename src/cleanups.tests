import test_tabs { open_tab }
import server/scenarios
import ./account { join_by_form }
import ./main { play }

test "a cleanup needs a name" with scenarios, test_tabs {
  play(() => {
    tab = open_tab("/")
    join_by_form(tab, "Ann")
    tab.type("Name", " ")
    tab.click("Start planning")
    expect tab.is_visible("Enter a name of up to 60 characters.")
  })
}
