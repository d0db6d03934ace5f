import server/scenarios
import ./main { play }
import ./people { invited }
import ./roles { Role }
import ./scenes { log_goods, maize, march, open_shed }

test "the keeper's entries are numbered in order" with scenarios {
  play(() => {
    keeper = open_shed()
    expect log_goods(keeper) == 1
    expect log_goods(keeper) == 2
  })
}

test "nobody else can log goods" with scenarios {
  play(() => {
    (other, _) = invited("ann", each(Role.trader, :first_officer, :second_officer, :supervisor))
    expect log_goods(other) fails e and e.kind is :forbidden
  })
}

test "goods can be logged up to two weeks late, but not ahead" with scenarios {
  play(() => {
    kofi = open_shed()
    scenarios.wait(15 * 24h)
    expect kofi.send(Server.keeper.log(maize, march(1))) fails e and e.field == "arrived"
    expect kofi.send(Server.keeper.log(maize, march(17))) fails e and e.field == "arrived"
    expect kofi.send(Server.keeper.log(maize, march(2))) == 1
  })
}
