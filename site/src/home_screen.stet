// The first screen, which depends on who is looking.
import ../../src/account
import ../../src/home
import ./desk { OfficeDesk }
import ./layout { Shell }
import ./own_goods { OwnGoods }
import ./shed_screen { Shed }

view HomeScreen() at "/" in Shell {
  live me = await Server.account.me()
  live mine = await Server.home.mine()

  match @mine {
    :own_goods(all) => <OwnGoods me={@me} all={all}/>
    :desk(work) => <OfficeDesk me={@me} work={work}/>
    :shed(all) => <Shed me={@me} all={all}/>
  }
}
