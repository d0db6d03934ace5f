// Everything about one consignment.
import server/backend { Now, User }
import ./access
import ./consignment { Details }
import ./history
import ./history { Line }
import ./standing { Standing }
import ./state { State }

pub data Sheet { standing: Standing, details: Details, history: List<Line> }

export query sheet(user: User, db: State, now: Now, number: Int) -> Sheet {
  goods = access.goods(db, access.reader(user), number)
  Sheet {
    standing: Standing(number, goods, db.post.day_at(now)),
    details: goods.details,
    history: history.newest_first(db, goods),
  }
}
