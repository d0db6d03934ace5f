// Everything about one consignment.
import server/backend { User }
import ./access
import ./consignment { Details }
import ./shown_hold
import ./shown_hold { ShownHold }
import ./state { State }

pub data Sheet { details: Details, holds: List<ShownHold> }

export query sheet(user: User, db: State, number: Int) -> Sheet {
  goods = access.goods(db, access.reader(user), number)
  Sheet { details: goods.details, holds: shown_hold.all_of(number, goods) }
}
