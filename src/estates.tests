import test_tabs { css, open_tab }
import server/scenarios { anonymous, kill }
import ./account { join_by_form, joined }
import ./main { play }

test "a newcomer joins, and starts an estate" with scenarios, test_tabs {
  play(() => {
    tab = open_tab("/")
    join_by_form(tab, "erin")
    expect tab.has_text(css(".empty"), "No estates yet")
    tab.type("Name of the estate", "Rose's estate")
    tab.click("Start an estate")
    tab.visit("/")
    expect tab.texts(css(".estates h2")) == ["Rose's estate"]
  })
}

test "an estate is started once, even if it's sent again after a crash" with scenarios {
  play(() => {
    erin = joined("erin")
    same_call = erin.with_header("idempotency-key", "k1")
    id = same_call.send(Server.estates.start("Rose's estate"))
    kill()
    scenarios.start([])
    expect same_call.send(Server.estates.start("Rose's estate")) == id
    expect erin.send(Server.estates.mine()).size == 1
    expect joined("mal").send(Server.estates.mine()).is_empty()
    expect anonymous().send(Server.estates.mine()) fails e and e.kind is :signed_out
  })
}

test "an account is executor of at most twenty estates" with scenarios {
  play(() => {
    erin = joined("erin")
    for number in 1..=20 { _ = erin.send(Server.estates.start("Estate {number}")) }
    expect erin.send(Server.estates.start("One more")) fails e and e.message.contains("up to 20")
  })
}
