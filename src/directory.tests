import server/scenarios
import ./account { signed_in }
import ./consignment { Name }
import ./main { play }
import ./people
import ./scenes { open_shed }

with scenarios

fn add_trader(name: Str, email: Str) {
  signed_in("admin")
    .send(Server.people.invite(Name.of(name) else panic("a bad name"), email, :trader))
}

test "the keeper finds an address that eight older ones end with" {
  play(() => {
    kofi = open_shed()
    for start in ["jo", "mary", "le", "ro", "su", "di", "ka", "be", ""] {
      add_trader("{start}ann", "{start}ann@example.com")
    }

    expect kofi.send(Server.directory.matching("ann@example.com"))[0].name == "ann"
  })
}
