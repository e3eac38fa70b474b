import test_tabs { css, open_tab }
import ../helpers {
  ask_to_protect, choose, enter, marked_tabs, open_evening, protected_runs, show_street,
}

with test_tabs

const orchard = "Orchard Road eastbound from Orchard Cross to Infirmary"

test "a picked run is listed in its own plan, with its width and its need, as met or missed" {
  tab = open_evening()
  ask_to_protect(tab, "Orchard Road", "Eastbound", "Orchard Cross", "Infirmary", "16")
  expect protected_runs(tab)
    == ["Orchard Road eastbound Orchard Cross to Infirmary | 16 s Met | 16"]
  show_street(tab, "Orchard Road")
  expect tab.texts(css(".verdict"))[0] == "Broken at Library"
  expect marked_tabs(tab).is_empty()

  enter(tab, "Need of {orchard}", "17")
  expect marked_tabs(tab) == ["Evening"]
  ask_to_protect(tab, "Harbor Avenue", "Eastbound", "Union Square", "Chapel Corner", "1")
  expect protected_runs(tab) == [
    "Harbor Avenue eastbound Union Square to Chapel Corner | 0 s Missed | 1",
    "Orchard Road eastbound Orchard Cross to Infirmary | 16 s Missed | 17",
  ]

  tab.click("Morning")
  expect protected_runs(tab).is_empty() and marked_tabs(tab) == ["Evening"]
}

test "a need outside 1 to 240 whole seconds isn't accepted, in the form or in the list" {
  set_time_limit(120s)
  need = each("0", "241", "1.5", "")
  tab = open_evening()
  ask_to_protect(tab, "Orchard Road", "Eastbound", "Orchard Cross", "Infirmary", need)
  expect tab.has_text(css(".toasts"), "The need has to be from 1 to 240 whole seconds.")
  expect protected_runs(tab).is_empty()

  tab.type(css("input[aria-label=Need]"), "240")
  tab.click("Protect")
  enter(tab, "Need of {orchard}", need)
  tab.reload()
  tab.click("Evening")
  expect protected_runs(tab)
    == ["Orchard Road eastbound Orchard Cross to Infirmary | 16 s Missed | 240"]
}

test "the form offers only a last junction that comes after the first" {
  tab = open_tab("/")
  tab.click("Protect a run")
  tab.type("Last junction", "Canal Bridge")
  tab.type("First junction", "Union Square")
  expect tab.texts(css("[aria-label='Last junction'] option")) == ["Chapel Corner", "Ferry Landing"]
  tab.type("Street", "Station Street")
  tab.type("Direction", "Northbound")
  expect tab.texts(css("[aria-label='First junction'] option"))
    == ["South Quay", "Market Cross", "Orchard Cross"]
  tab.type("Last junction", "Market Cross")
  tab.type(css("input[aria-label=Need]"), "3")
  tab.click("Protect")
  expect protected_runs(tab)[0].starts_with("Station Street northbound South Quay to Market Cross")
}

test "one click protects a listed run at its width, and protecting it again only sets its need" {
  tab = open_evening()
  line = "Harbor Avenue westbound Union Square to Mill Gate | 32 s Met"
  ask_to_protect(tab, "Harbor Avenue", "Westbound", "Union Square", "Mill Gate", "9")
  expect protected_runs(tab) == ["{line} | 9"]
  tab.click("Protect Harbor Avenue westbound from Union Square to Mill Gate")
  expect protected_runs(tab) == ["{line} | 32"]

  tab.click("Stop protecting Harbor Avenue westbound from Union Square to Mill Gate")
  expect protected_runs(tab).is_empty()
  tab.click("Undo")
  expect protected_runs(tab) == ["{line} | 32"]
}

test "copying a plan leaves both plans' protected runs as they were" {
  tab = open_tab("/")
  tab.click("Protect Harbor Avenue eastbound from Mill Gate to Ferry Landing")
  tab.click("Evening")
  show_street(tab, "Station Street")
  tab.click("Protect Station Street southbound from North Station to South Quay")
  tab.click("Copy morning")
  expect protected_runs(tab)
    == ["Station Street southbound North Station to South Quay | 0 s Missed | 26"]
  tab.click("Morning")
  expect protected_runs(tab)
    == ["Harbor Avenue eastbound Mill Gate to Ferry Landing | 35 s Met | 35"]
}

test "a run shrinks as its ends are deleted, and then goes, and undo brings it back" {
  tab = open_tab("/")
  ask_to_protect(tab, "Harbor Avenue", "Westbound", "Ferry Landing", "Union Square", "38")
  whole: List<Text> = ["Harbor Avenue westbound Ferry Landing to Union Square | 37 s Missed | 38"]
  expect protected_runs(tab) == whole

  choose(tab, "Ferry Landing")
  tab.click("Delete Ferry Landing")
  expect protected_runs(tab)
    == ["Harbor Avenue westbound Chapel Corner to Union Square | 38 s Met | 38"]

  choose(tab, "Chapel Corner")
  tab.click("Delete Chapel Corner")
  expect protected_runs(tab).is_empty()

  for _ in 0..2 { tab.click("Undo") }
  expect protected_runs(tab) == whole
}

test "another tab can delete the street that the form is on" {
  (tab, other) = (open_tab("/"), open_tab("/"))
  show_street(tab, "Chapel Lane")
  tab.click("Protect a run")
  show_street(other, "Chapel Lane")
  other.click("More for this street")
  other.click("Delete this street")
  expect tab.texts(css("[aria-label='First junction'] option"))[0] == "Mill Gate"
  for step in ["City", "Start an empty city", "Replace"] { other.click(step) }
  expect tab.is_visible("No street has two junctions.") and tab.is_disabled("Protect")
}

test "the form opens at the first click, though that enters a number which raises a flag" {
  tab = open_tab("/")
  choose(tab, "Mill Gate")
  tab.type(css("input[aria-label='Minimum walk']"), "60")
  tab.click("Protect a run")
  expect tab.count(css(".faults")) == 1 and tab.is_visible("Protect a run in the morning plan")
}

test "the mark goes with its run, when an end or the whole street is deleted" {
  tab = open_tab("/")
  tab.click("Protect Harbor Avenue westbound from Ferry Landing to Mill Gate")
  tab.click(css(".protected-runs .note"))
  choose(tab, "Ferry Landing")
  tab.click("Delete Ferry Landing")
  expect tab.count(css(".marked")) == 0

  tab.click(css(".protected-runs .note"))
  expect tab.count(css(".marked")) > 0
  tab.click("More for this street")
  tab.click("Delete this street")
  expect tab.count(css(".marked")) == 0 and protected_runs(tab).is_empty()
  expect tab.texts(css(".last-change small"))
    == ["The protected run from Chapel Corner to Mill Gate is gone. Its street has gone."]
}
