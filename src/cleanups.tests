import test_tabs { css, open_tab }
import server/scenarios
import ./account { join_by_form }
import ./main { play }

with scenarios

test "someone starts a cleanup, renames it and deletes it" with test_tabs {
  play(() => {
    tab = open_tab("/")
    join_by_form(tab, "Ann")
    tab.type("Name", " ")
    tab.click("Start planning")
    expect tab.is_visible("Enter a name of up to 60 characters.")

    tab.type("Name", "Spring clean")
    tab.type("Day (optional)", "2027-03-06")
    tab.click("Start planning")
    expect tab.is_visible("Mar 6, 2027 · 0 jobs · 0 min · Organized by Ann")

    tab.click("Manage this cleanup")
    tab.click("Change the name or day")
    tab.type("Name", "Moving out")
    tab.click("Save")
    tab.click("The Chore Draft")
    expect tab.texts(css(".summary h2")) == ["Moving out"]

    tab.click(css(".summary"))
    tab.click("Manage this cleanup")
    tab.click("Delete this cleanup")
    tab.click("Delete")
    expect tab.address() == "/" and tab.is_visible("Nothing to clean yet")
  })
}
