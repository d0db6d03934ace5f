import test_tabs
import server/scenarios { TestClient }
import ./account { signed_in }
import ./consignment { Details, Name }
import ./goods
import ./main { play }
import ./people
import ./scenes { log_goods, maize, open_shed }

with scenarios

fn add_trader(name: Str, email: Str) {
  signed_in("admin")
    .send(Server.people.invite(Name.of(name) else panic("a bad name"), email, :trader))
}

test "the keeper finds an address that eight older ones end with" {
  play(() => {
    kofi = open_shed()
    for start in ["jo", "mary", "le", "ro", "su", "di", "ka", "be", ""] {
      add_trader("{start}ann", "{start}ann@example.com")
    }

    expect kofi.send(Server.directory.matching("ann@example.com"))[0].name == "ann"
  })
}

// Each of these addresses is part of every longer one.
type Length = Int where 1 <= it <= 12

fn address(length: Length) -> Text { "{"a".repeat(length)}@example.com" }

// Anyone can choose their name, so it may be someone else's address.
data Joiner { own: Length, named_after: Length }
type Joiners = List<Joiner> where it.size <= 12

test "whoever else has joined, a trader is offered first for their own address" (joiners: Joiners) {
  set_time_limit(2m)
  play(() => {
    kofi = open_shed()
    for joiner in joiners { add_trader(address(joiner.named_after), address(joiner.own)) }
    for joiner in joiners {
      own = address(joiner.own)
      for typed in [own, own.upper_ascii(), " {own} "] {
        expect kofi.send(Server.directory.matching(typed))[0].label.starts_with("{own} ")
      }
    }
  })
}

// Ann hasn't accepted her invitation, and No. 1 is on her account. Returns the keeper and her id.
fn goods_of_invited_trader() -> (TestClient, Text) {
  kofi = open_shed()
  add_trader("Ann", "ann@example.com")
  id = copy kofi.send(Server.directory.matching("ann@example.com"))[0].id
  _ = log_goods(kofi, Details { ..maize, account: id })
  (kofi, id)
}

test "the keeper is told when goods are on an invitation that was withdrawn" with test_tabs {
  play(() => {
    (kofi, id) = goods_of_invited_trader()
    signed_in("admin").send(Server.people.withdraw(id))
    expect kofi.open_tab("/goods/1/correct").value("Trader's account")
      == "An invitation that was withdrawn"
  })
}

type Fate = kept | withdrawn | disabled | promoted

test "whatever becomes of an account, the keeper's form names it in words" with test_tabs {
  play(() => {
    ((kofi, id), supervisor) = (goods_of_invited_trader(), signed_in("admin"))
    match each(Fate.all) {
      :kept => {}
      :withdrawn => supervisor.send(Server.people.withdraw(id))
      :disabled => supervisor.send(Server.people.set_disabled(id, true))
      :promoted => supervisor.send(Server.people.set_role(id, :keeper))
    }

    tab = kofi.open_tab("/goods/1/correct")
    shown = tab.value("Trader's account")
    expect not shown.is_blank() and not shown.contains(id)
    tab.type("Pallet spaces", "2")
    tab.click("Save")
    expect kofi.send(Server.goods.sheet(1)).details == Details { ..maize, spaces: 2, account: id }
  })
}
