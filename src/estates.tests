import test_tabs { css, open_tab }
import server/scenarios { anonymous, kill }
import ./account { join_by_form, joined }
import ./family { preparing, wishing }
import ./main { play }

test "a newcomer joins, and starts an estate" with scenarios, test_tabs {
  play(() => {
    tab = open_tab("/")
    join_by_form(tab, "erin")
    expect tab.has_text(css(".empty"), "No estates yet")
    tab.type("Name of the estate", "Rose's estate")
    tab.click("Start an estate")
    tab.visit("/")
    expect tab.texts(css(".estates h2")) == ["Rose's estate"]
  })
}

test "an estate is started once, even if it's sent again after a crash" with scenarios {
  play(() => {
    erin = joined("erin")
    same_call = erin.with_header("idempotency-key", "k1")
    id = same_call.send(Server.estates.start("Rose's estate"))
    kill()
    scenarios.start([])
    expect same_call.send(Server.estates.start("Rose's estate")) == id
    expect erin.send(Server.estates.mine()).size == 1
    expect joined("mal").send(Server.estates.mine()).is_empty()
    expect anonymous().send(Server.estates.mine()) fails e and e.kind is :signed_out
  })
}

test "an account is executor of at most twenty estates" with scenarios {
  play(() => {
    erin = joined("erin")
    for number in 1..=20 { _ = erin.send(Server.estates.start("Estate {number}")) }
    expect erin.send(Server.estates.start("One more")) fails e and e.message.contains("up to 20")
  })
}

test "the executor writes a note, which an heir reads but can't change" with scenarios, test_tabs {
  play(() => {
    family = preparing()
    (erin, ann) = (family.open(family.erin), family.open(family.ann))
    erin.click("Edit name and note")
    erin.type("Note to the heirs", "The house is open on Sunday.")
    erin.click("Save")
    expect scenarios.becomes_true(5s, () => ann.is_visible("The house is open on Sunday."))
    expect not ann.is_visible("Edit name and note")

    seen = family.ann.send(Server.estates.overview(family.estate_id)).details
    change = Edit.of(seen, Details { name: "Mine", note: "" })
    expect family.ann.send(Server.estates.describe(family.estate_id, change)) fails e
      and e.kind is :forbidden
  })
}

test "an heir with no account follows the mailed link, joins, and is at the estate"
    with scenarios, test_tabs {
  play(() => {
    family = preparing()
    family.add_heir("cy")
    tab = open_tab("/estates/{family.estate_id}")
    join_by_form(tab, "cy")
    expect tab.is_visible("Rose's estate") and tab.is_visible("cy (you)")
  })
}

test "a link that isn't for someone, or isn't ready, says why" with scenarios, test_tabs {
  play(() => {
    family = wishing()
    expect family.open(joined("mal")).has_text(css("h1"), "it isn't shared with the address")
    expect family.open(family.erin, "wishes").is_visible("Only an heir has points to spread.")
    expect family.open(family.ann, each("shares", "handover"))
      .is_visible("This estate hasn't been divided yet.")
  })
}
