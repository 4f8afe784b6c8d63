// The example under "Try it" in README.md. Change the two together.
import test_tabs { BrowserTab, css, open_tab, wait }
import server/scenarios
import ./account { join_by_form }
import ./main { play }

fn press(tab: BrowserTab, labels: [Str]) {
  for label in labels {
    wait(2s)  // so that it shows what the other person has done
    tab.click(label)
  }
}

test "the README's example takes two new accounts to their checklists" with scenarios, test_tabs {
  play(() => {
    ann = open_tab("/")
    join_by_form(ann, "Ann")
    ann.type("Name", "Spring clean")
    press(ann, ["Start planning", "Add Scrub the oven", "Add Clear out the fridge"])
    press(ann, ["Add Wipe the cupboards", "Copy"])

    code = (ann.copied() else "").cut_last('/').1 else panic("no link was copied")
    bo = open_tab("/join/{code}", browser: "private")
    join_by_form(bo, "Bo")
    press(bo, ["Count me in", "My wish list", "Wish for Wipe the cupboards (Kitchen)"])

    press(ann, ["Open the draft", "Open it", "Pick Scrub the oven (Kitchen)", "Take it"])
    press(ann, ["Run Bo's wish list", "Make the pick"])
    press(bo, ["Draft", "Pick Clear out the fridge (Kitchen)", "Take it"])

    wait(2s)
    for tab in [ann, bo] {
      expect tab.texts(css(".tally")) == ["0 of 60 min", "0 of 60 min"]
    }

    expect ann.texts(css(".what"))
      == ["Scrub the oven", "Wipe the cupboards", "Clear out the fridge"]
    ann.click("Replay")
    expect ann.texts(css(".log small"))[1] == "Bo · 25 min · by wish list"
  })
}
