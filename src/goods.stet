// Everything about one consignment.
import server/backend { Now, User }
import ./access
import ./consignment { Cargo, Details }
import ./gate { Checkout }
import ./history
import ./history { ShownLine }
import ./roles
import ./standing { Standing }
import ./state { State }

// `checkout` is there only while the goods can leave.
pub data Sheet {
  standing: Standing,
  details: Details,
  cargo: Cargo,
  is_own: Bool,  // whether they're on the reader's account
  code: Text?,
  history: List<ShownLine>,
  checkout: Checkout?,
}

export query sheet(user: User, db: State, now: Now, number: Int) -> Sheet {
  claim if succeeds {
    (result.code is not none)
      == (roles.with_rank(user.role) is :keeper or result.details.account == user.id)
  }

  caller = access.reader(user)
  goods = access.goods(db, caller, number)
  today = db.post.day_at(now)
  standing = Standing(number, goods, today)
  can_leave = standing.status is :ready | :unseen(_)
  Sheet {
    standing,
    details: goods.details,
    cargo: goods.details.cargo(),
    is_own: caller.owns(goods),
    code: access.code_for(caller, goods),
    history: history.newest_first(db, goods),
    checkout: if can_leave { Checkout(number, goods, today) } else { none },
  }
}
