import server/scenarios
import ./main { play }
import ./people { invited }
import ./roles { Role }
import ./scenes { maize, open_shed }

test "the keeper's entries are numbered in order" with scenarios {
  play(() => {
    keeper = open_shed()
    expect keeper.send(Server.keeper.log(maize)) == 1
    expect keeper.send(Server.keeper.log(maize)) == 2
  })
}

test "nobody else can log goods" with scenarios {
  play(() => {
    (other, _) = invited("ann", each(Role.trader, :first_officer, :second_officer, :supervisor))
    expect other.send(Server.keeper.log(maize)) fails e and e.kind is :forbidden
  })
}
