// Follows the example in README.md, step by step, in one browser.
import test_tabs { BrowserTab, css, open_tab }
import server/scenarios
import ./account { join_by_form, sign_in_by_form }
import ./main { play }

with scenarios, test_tabs

fn open_estate(tab: BrowserTab) { tab.click(css(".estates a")) }

fn come_back_as(tab: BrowserTab, name: Str) {
  tab.click("Sign out")
  sign_in_by_form(tab, name, "a-password")
  open_estate(tab)
}

fn prepare(tab: BrowserTab) {
  tab.type("Name of the estate", "Rose's estate")
  tab.click("Start an estate")
  for (name, email) in [("Ann", "ann@example.com"), ("Bo", "bo@example.com")] {
    tab.type("Name", name)
    tab.type("Email", email)
    tab.click("Add heir")
  }

  tab.click("Belongings")
  for name in ["Piano", "Clock", "Quilt"] {
    tab.type("What is it?", name)
    tab.click("Add to the list")
  }

  tab.click("Overview")
  tab.click("Open wishes")
}

fn join_and_wish(tab: BrowserTab, name: Str, points: [Int; 3]) {
  tab.click("Sign out")
  join_by_form(tab, name)
  open_estate(tab)
  tab.click("Spread my points")
  for at, item in ["Piano", "Clock", "Quilt"] { tab.type("Points for {item}", "{points[at]}") }
  tab.click("Save my wishes")
}

test "the example in README.md goes as it says" {
  play(() => {
    tab = open_tab("/")
    join_by_form(tab, "erin")
    prepare(tab)
    join_and_wish(tab, "ann", [60, 25, 15])
    join_and_wish(tab, "bo", [70, 20, 10])

    come_back_as(tab, "erin")
    tab.click("Close and divide")
    tab.click("Divide")
    expect tab.texts(css(".share :is(h3, .item-name)")) == ["Ann", "Clock", "Quilt", "Bo", "Piano"]
    expect tab.count(css(".number")) == 0

    tab.click("Handover")
    expect tab.texts(css("tbody :is(b, td:nth-child(2))"))
      == ["Clock", "Ann", "Quilt", "Ann", "Piano", "Bo"]
    tab.click("Handed over Piano")
    expect scenarios.becomes_true(5s, () => tab.is_visible("1 of 3 handed over"))

    come_back_as(tab, "ann")
    tab.click("Shares")
    expect tab.is_visible("Your share is worth 40 of your 100 points")
    expect tab.is_visible("Set aside “Piano”, and the rest comes to 0, against your 40.")

    come_back_as(tab, "bo")
    tab.click("Shares")
    expect tab.is_visible("Your share is worth 70 of your 100 points")
  })
}
