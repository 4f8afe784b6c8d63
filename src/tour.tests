// A walk past every screen, menu, question and refusal that shows a name. Add each new one here.
import calls { Edit }
import test_tabs { BrowserTab, css, wait }
import ../share/details { Heading, Title }
import ./account { joined }
import ./cleanups
import ./household { Household, gathered_as, kitchen_job }

pub data Names { cleanup: Text, person: Text, job: Text }

// Ann and Bo are both called `names.person`, so each is shown with a place.
pub fn tour(names: Names, tag: Str = "", look: fn(BrowserTab)) {
  home = gathered_as(names.person, names.person, "Cy", tag: tag)
  home.list([(names.job, 40), ("Oven", 60), ("Sink", 10), ("Bins", 50)])
  for person in [home.ann, home.bo] { home.wish(person, [names.job]) }
  home.rewrite(names.job, kitchen_job(names.job, 45))

  (ann, bo) = (home.tab_for(home.ann), home.tab_for(home.bo))
  edit_at_once(home, names, ann, look)
  look(joined("Di{tag}").open_tab("/join/{home.code()}"))
  plan(ann, bo, look)
  run_draft(home, ann, look)
  trade(home, names, ann, bo, look)
  look_back(home, ann, bo, look)
}

fn press(tab: BrowserTab, target: Str) {
  wait(1s)  // The page ignores a button that has only just moved.
  tab.click(target)
}

fn look_and_close(tab: BrowserTab, target: Str, look: fn(BrowserTab)) {
  press(tab, target)
  look(tab)
  tab.press("escape")
}

fn labeled(start: Str) -> Text { css("[aria-label^='{start} ']") }

// The cleanup and the job get their names from another device, while Ann's forms for them are open.
fn edit_at_once(home: Household, names: Names, ann: BrowserTab, look: fn(BrowserTab)) {
  for label in ["Manage this cleanup", "Change the name or day"] { press(ann, label) }
  ann.type("Name", "Mine")
  heading = Heading { title: Title.of(names.cleanup) else panic("not a title"), day: none }
  _ = home.ann.send(Server.cleanups.rename(home.id, Edit.of(home.board().heading, heading)))
  press(ann, "Save")
  look(ann)
  press(ann, "Cancel")

  home.rewrite(names.job, kitchen_job("Hob", 45))
  press(ann, "Edit Hob (Kitchen)")
  ann.type("Name", "Mine")
  home.rewrite("Hob", kitchen_job(names.job, 45))
  press(ann, "Save")
  look(ann)
  press(ann, "Cancel")
}

fn plan(ann: BrowserTab, bo: BrowserTab, look: fn(BrowserTab)) {
  for tab in [ann, bo] { look(tab) }
  look_and_close(ann, "Manage this cleanup", look)
  for item in [2, 4] {
    press(ann, "Manage this cleanup")
    look_and_close(ann, css("[role=menuitem]:nth-child({item})"), look)
  }

  look_and_close(ann, css(".lineup li:nth-child(2) button[aria-label^=Remove]"), look)
  look_and_close(ann, "Open the draft", look)
  for tab in [ann, bo] { press(tab, "My wish list") }
  press(ann, labeled("Take"))
  look(ann)
  bo.press_in(css(".ranked button[aria-label^=Move]"), "space")
  bo.press("space")
  look(bo)
  press(bo, labeled("Keep"))
}

// Ann gets Oven, Bo's list takes the named job, and Cy gets the other two.
fn run_draft(home: Household, ann: BrowserTab, look: fn(BrowserTab)) {
  home.ann.send(home.opening())
  press(ann, "Draft")
  look(ann)
  press(ann, css(".tile:first-child button"))
  look(ann)
  home.ann.send(home.picking("Oven"))
  wait(1s)
  expect ann.has_text(css("#notices"), "This page changed before you could answer")
  look(ann)
  press(ann, "Dismiss")
  look_and_close(ann, css(".banner button"), look)
  look(ann)
  look(home.ann.open_tab("/"))
  home.ann.send(home.running())
  for title in ["Sink", "Bins"] {
    wait(1s)
    look(ann)
    home.cy.send(home.picking(title))
  }
}

fn trade(home: Household, names: Names, ann: BrowserTab, bo: BrowserTab, look: fn(BrowserTab)) {
  (anns_name, ticking) = (home.names()[0], home.ticking(names.job))
  _ = home.offer(home.bo, anns_name, [names.job], ["Oven"])
  press(bo, "Offer a trade")
  look(bo)
  press(bo, labeled("Give"))
  press(bo, "Send the offer")  // That's refused, since he has an open offer to her.
  look(bo)
  home.bo.send(ticking)
  wait(1s)
  look(bo)
  press(bo, "Cancel")
  look(bo)

  home.bo.send(home.ticking(names.job, is_done: false))
  offer = home.offer(home.bo, anns_name, [names.job], ["Oven"])
  look(home.ann.open_tab("/"))
  look_and_close(ann, labeled("Accept"), look)
  for tab in [ann, bo] { look(tab) }
  home.ann.send(home.accepting(offer))
  wait(1s)
  look(ann)
}

fn look_back(home: Household, ann: BrowserTab, bo: BrowserTab, look: fn(BrowserTab)) {
  press(ann, "Replay")
  for step in [1, 2, 5] {
    ann.type("Step number", "{step}")
    look(ann)
  }

  bo.visit("/cleanups/{home.next_planned_by(home.ann).id}?tab=wishes")
  look(bo)
}
