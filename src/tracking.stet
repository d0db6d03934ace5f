// Following one consignment by the code on its receipt, with no account.
import server/backend { Now }
import ./access
import ./post { Post }
import ./standing { Standing }
import ./state { State }

// A receipt can be lost or handed on, so this leaves out the trader's details and the history.
pub data Tracked { post: Post, standing: Standing }

export query find(db: State, now: Now, code: Text) -> Tracked? by anyone {
  (number, goods) = try access.with_code(db, code)
  Tracked { post: db.post, standing: Standing(number, goods, db.post.day_at(now)) }
}
