import test_tabs { css, wait }
import server/scenarios
import ./account { joined }
import ./household { Household, gathered_as, kitchen_job, refusal, two_with }
import ./housemates
import ./main { play }
import ./tour { Names, tour }

fn shown(names: [state.UserName]) -> List<Text> {
  var db = State {}
  for place, name in names { db.names.put("{place}", name) }
  db.names.put("in another cleanup", "Ann")
  names_in(db, Draft { order: List.filled_by(names.size, place => "{place}") })
}

test "names get their places only if they differ at most in case, extra spaces or invisibles" {
  expect shown(["Sam", "Ann", "SAM", "Sam\u{200b}", "Sámi"])
    == ["Sam (1)", "Ann", "SAM (3)", "Sam\u{200b} (4)", "Sámi"]
  expect shown(["Jo  Ann", "Jo", "jo ann"]) == ["Jo  Ann (1)", "Jo", "jo ann (3)"]
}

// The two who are usually Bo and Cy are both called Sam.
fn with_two_sams() -> Household {
  home = gathered_as("Ann", "Sam", "Sam")
  home.list([("Oven", 30), ("Sink", 20), ("Bins", 10)])
  home
}

test "every screen of a cleanup tells two Sams apart" with scenarios, test_tabs {
  play(() => {
    home = with_two_sams()
    tab = home.tab_for(home.ann)
    names: List<Text> = ["Ann", "Sam (2)", "Sam (3)"]
    expect tab.texts(css(".lineup strong")) == names
    expect tab.texts(css(".lineup .face")) == ["A", "S", "S"]

    home.ann.send(home.opening())
    home.ann.send(home.picking("Oven"))
    wait(2s)
    expect tab.is_visible("It's Sam (2)'s pick")
    expect tab.is_visible("Tied with Sam (3) on 0 min, and earlier in the order.")
    expect tab.texts(css(".lane strong")) == names
    expect home.ann.open_tab("/").texts(css(".summary .badge")) == ["Sam (2)'s pick"]
    expect refusal(home.cy, home.picking("Sink")) == "It's Sam (2)'s pick."

    home.handed_to(home.cy).run_to_the_end()
    wait(2s)
    expect tab.texts(css(".checklist strong")) == names
    expect tab.has_text(css("main"), "Organized by Sam (3)")
    tab.click("Replay")
    tab.click("Next pick")
    expect tab.is_visible("Sam (2) got “Sink (Kitchen)”")
    expect tab.has_text(css(".story"), "when Sam (3) picked for them")
  })
}

test "a place follows the order, goes with the namesake, and is kept from outsiders"
    with scenarios {
  play(() => {
    home = with_two_sams()
    invitation = Server.housemates.invitation(home.code())
    home.ann.send(Server.housemates.set_order(home.id, home.board().order().reversed()))
    expect home.names() == ["Sam (1)", "Sam (2)", "Ann"]

    home.ann.send(Server.housemates.make_organizer(home.id, home.id_of("Sam (1)")))
    expect home.bo.send(invitation).organizer_name == "Sam (1)"
    expect joined("Di").send(invitation).organizer_name == "Sam"
    home.bo.send(Server.housemates.leave(home.id))
    expect home.names() == ["Sam", "Ann"]
  })
}

// ## Direction
// U+202E turns what follows it round, and U+202C ends that.

test "a job's name can't be turned round to pass for another" with scenarios, test_tabs {
  play(() => {
    home = two_with([("Flat 12", 20), ("Sink", 10)])
    home.wish(home.bo, ["Flat 12"])
    home.rewrite("Flat 12", kitchen_job("Flat \u{202e}12\u{202c}", 20))
    home.list([("\u{202e}kniS\u{202c}", 10)])
    bo = home.tab_for(home.bo)
    expect bo.texts(css(".jobs strong")) == ["Flat 12", "Sink", "kniS"]
    bo.click("My wish list")
    expect bo.texts(css(".ranked strong, .hold")) == ["Flat 12"]

    ann = home.tab_for(home.ann)
    ann.click("Edit Flat 12 (Kitchen)")
    expect ann.value(css("dialog input:not([inputmode])")) == "Flat \u{202e}12\u{202c}"
  })
}

test "a form says what its name has become on another device, as that's shown"
    with scenarios, test_tabs {
  play(() => {
    home = two_with([("Sink", 10)])
    ann = home.tab_for(home.ann)
    ann.click("Edit Sink (Kitchen)")
    ann.type("Name", "Basin")
    expect ann.count(css("dialog .alert")) == 0
    home.rewrite("Sink", kitchen_job("Flat \u{202e}12", 15))
    wait(2s)
    expect ann.is_visible("This is now saved as Flat 12 (Kitchen), at 15 min.")
    for label in ["Save", "Keep mine", "Save"] { ann.click(label) }
    expect home.job("Basin").minutes == 15
  })
}

test "a name can't turn an offer's figures round" with scenarios, test_tabs {
  play(() => {
    (ed, bins) = ("Ed\u{202e}", "Bins\u{202e}")
    home = gathered_as(ed, "Bo", "Cy")
    home.list([(bins, 51)])
    home.ann.send(home.opening())
    home.ann.send(home.picking(bins))
    home.ann.send(home.offering("Bo", [bins], []))
    bo = home.tab_for(home.bo)
    totals = "Ed from 51 to 0 min, and Bo from 0 to 51 min."
    expect bo.texts(css(".offer .title, .offer dd"))
      == ["Ed offers you a trade", "nothing", "Bins (Kitchen, 51 min)", totals]
    bo.click("Accept Ed's offer")
    expect bo.is_visible("You give nothing, and get Bins (Kitchen, 51 min). That takes {totals}")
  })
}

test "a Hebrew name leaves a pick's line in order" with scenarios, test_tabs {
  play(() => {
    home = gathered_as("דנה", "Bo", "Cy")
    home.list([("Oven", 60)])
    home.ann.send(home.opening())
    home.ann.send(home.picking("Oven"))
    (tab, parts) = (home.replay_tab_for(home.bo), css(".log small > span"))
    expect tab.texts(parts)[0].contains("דנה") and tab.texts(parts)[1..] == ["60 min", "in person"]
    boxes = tab.bounding_boxes(parts)
    for i in 0..2 { expect boxes[i].x + boxes[i].width <= boxes[i + 1].x }
  })
}

// Unicode's twelve direction controls, and three others that would end a paragraph.
const controls = "\u{61c}\u{200e}\u{200f}\u{202a}\u{202b}\u{202c}\u{202d}\u{202e}\u{2066}\u{2067}\u{2068}\u{2069}\u{1c}\u{1d}\u{1e}"

// A browser gives what's between these two its own direction, and orders the rest without it.
fn isolated(name: Str) -> Text { "\u{2068}{name}\u{2069}" }

test "no screen lets a name turn anything round" with scenarios, test_tabs {
  set_time_limit(5m)
  (start, end) = each(("Zo", "ya"), ("דנ", "ה!"), ("لي", "لى 2"))
  (typed, cleaned) = ("{controls}{start}{controls}{end}\u{202e}", "{start}{end}")
  expected = if start == "Zo" { copy cleaned } else { isolated(cleaned) }
  play(() => tour(Names { cleanup: typed, person: typed, job: typed }, tab => {
    (drawn, with_labels) = (tab.title() + tab.texts(css("body")).join(" "), tab.screen())
    expect drawn.contains(expected) and not drawn.replace(expected, "").contains(end)
    expect not (drawn + with_labels).replace(expected, "").chars.any(c => controls.chars.has(c))
  }))
}
