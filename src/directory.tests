import server/scenarios
import ./account { signed_in }
import ./consignment { Name }
import ./main { play }
import ./people
import ./scenes { open_shed }

with scenarios

fn add_trader(name: Str, email: Str) {
  signed_in("admin")
    .send(Server.people.invite(Name.of(name) else panic("a bad name"), email, :trader))
}

test "the keeper finds an address that eight older ones end with" {
  play(() => {
    kofi = open_shed()
    for start in ["jo", "mary", "le", "ro", "su", "di", "ka", "be", ""] {
      add_trader("{start}ann", "{start}ann@example.com")
    }

    expect kofi.send(Server.directory.matching("ann@example.com"))[0].name == "ann"
  })
}

// Each of these addresses is part of every longer one.
type Length = Int where 1 <= it <= 12

fn address(length: Length) -> Text { "{"a".repeat(length)}@example.com" }

// Anyone can choose their name, so it may be someone else's address.
data Joiner { own: Length, named_after: Length }
type Joiners = List<Joiner> where it.size <= 12

test "whoever else has joined, a trader is offered first for their own address" (joiners: Joiners) {
  set_time_limit(2m)
  play(() => {
    kofi = open_shed()
    for joiner in joiners { add_trader(address(joiner.named_after), address(joiner.own)) }
    for joiner in joiners {
      own = address(joiner.own)
      for typed in [own, own.upper_ascii(), " {own} "] {
        expect kofi.send(Server.directory.matching(typed))[0].label.starts_with("{own} ")
      }
    }
  })
}
