import calls { Edit }
import test_tabs { css, open_tab }
import server/scenarios { anonymous }
import ./goods
import ./keeper
import ./main { play }
import ./scenes { busy_shed, log_goods, maize, new_trader, officers, open_shed }

with scenarios

test "a trader with no account follows their goods by the code on the receipt" with test_tabs {
  play(() => {
    receipt = busy_shed().kofi.open_tab("/goods/1")
    receipt.click("Receipt")
    expect receipt.has_text(css(".terms"), "3 days free, then $10.00 a day.")
    code = receipt.texts(css(".code"))[0]

    tab = open_tab("/", browser: "phone")
    tab.type("Code on your receipt", "1234")
    tab.click("Look up")
    expect tab.has_text(css(".alert"), "No goods have that code.")
    tab.type("Code on your receipt", code.lower_ascii().replace("-", " "))
    tab.click("Look up")
    expect tab.texts(css("h1, .hold h3, .amount")) == ["Maize", "Permit", "$30.00"]
    expect not tab.received_text().contains("\"Tia\"")
  })
}

test "a gate pass says what was paid" with test_tabs {
  play(() => {
    tab = busy_shed().kofi.open_tab("/goods/4")
    tab.click("Gate pass")
    expect tab.texts(css(".terms"))
      == ["Paid $10.00 for 2 of 5 days. Released to Driver on Mar 5, 2027, with no hold open."]
  })
}

test "a code lasts until the goods are taken off an account, whose holder has seen it" {
  play(() => {
    (kofi, (tia, tias)) = (open_shed(), new_trader("tia"))
    sheet = Server.goods.sheet(log_goods(kofi))
    code = kofi.send(sheet).code else panic("the keeper sees the code")
    expect officers().0.send(sheet).code is none

    _ = kofi.send(Server.keeper.correct(1, Edit.of(maize, tias)))
    expect tia.send(sheet).code == code
    expect anonymous().send(Server.tracking.find(code)) is not none
    _ = kofi.send(Server.keeper.correct(1, Edit.of(tias, maize)))
    expect anonymous().send(Server.tracking.find(each(code, ""))) is none
  })
}
