import test_tabs { css, open_tab }
import server/scenarios { anonymous }
import ./account { signed_in }
import ./consignment { Details }
import ./goods
import ./main { play }
import ./scenes {
  busy_shed, code_of, correct_goods, log_goods, maize, new_trader, officers, open_shed,
}

with scenarios

test "a trader with no account follows their goods by the code on the receipt" with test_tabs {
  play(() => {
    receipt = busy_shed().kofi.open_tab("/goods/1")
    receipt.click("Receipt")
    expect receipt.has_text(css(".terms"), "3 days free, then $10.00 a day.")
    code = receipt.texts(css(".code"))[0]

    tab = open_tab("/", browser: "phone")
    tab.type("Code on your receipt", "1234")
    tab.click("Look up")
    expect tab.has_text(css(".alert"), "No goods have that code.")
    tab.type("Code on your receipt", code.lower_ascii().replace("-", " "))
    tab.click("Look up")
    expect tab.texts(css("h1, .hold h3, .amount")) == ["Maize", "Permit", "$30.00"]
    expect not tab.received_text().contains("\"Tia\"")
  })
}

test "a code lasts until the goods are taken off an account, whose holder has seen it" {
  play(() => {
    (kofi, (tia, tias)) = (open_shed(), new_trader("tia"))
    code = code_of(kofi, log_goods(kofi))
    expect officers().0.send(Server.goods.sheet(1)).code is none

    _ = correct_goods(kofi, 1, tias)
    expect code_of(tia, 1) == code
    expect anonymous().send(Server.tracking.find(code)) is not none
    _ = correct_goods(kofi, 1, maize)
    expect anonymous().send(Server.tracking.find(each(code, ""))) is none
  })
}

test "what a code shows doesn't depend on the trader's details or the history" {
  play(() => {
    (kofi, (_, umas)) = (open_shed(), new_trader("uma"))
    code = code_of(kofi, log_goods(kofi))
    before = anonymous().post_call(Server.tracking.find(code))
    expect before.contains("Maize")

    other = Details { ..umas, bound_for: :first, vehicle: "UBA 1", phone: "0700 123" }
    _ = correct_goods(kofi, 1, other)
    expect anonymous().post_call(Server.tracking.find(code)).body == before.body
  })
}

test "no screen sends a code to an officer or a supervisor" with test_tabs {
  play(() => {
    kofi = busy_shed().kofi
    name = each("kofi", "wanjiru", "admin")
    tab = signed_in(name).open_tab("/")
    for address in ["/shed", "/ledger", "/goods/1", "/goods/4"] { tab.visit(address) }
    for number in [1, 4] {
      code = code_of(kofi, number)
      expect tab.received_text().contains(code) == (name == "kofi")
    }
  })
}
