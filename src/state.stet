// What the server saves, and the rules that it follows. Rows are held in memory, and each change is
// synced to a log on disk before the reply is sent.
import server/members
import server/private_rows { Private }
import server/saved_state
import server/store
import ./audit
import ./consignment { Consignment, HistoryLine, Event, Name }
import ./post { Post }
import ./receipt_code
import ./roles
import ./roles { Role }
import ./rules
import ./hold { Hold }

pub data Indexes {
  code: store.Index<Text>,
  in_shed: store.Index<Int>,  // by number
  owner_in_shed: store.Index<Text>,
  left: store.Index<Int>,  // by each day on which a part left, or the entry was struck out
  owner_left: store.Index<(Text, Int)>,
}

pub Indexes is store.Indexes<Int, Private<Consignment>> {
  fn add_keys(edit self, number: Int, row: Private<Consignment>) {
    // A proof can't see past the loop below, and `access.with_code` relies on this.
    claim every key: Text {
      @code.has(key)
        == ((old self).code.has(key)
          or key == receipt_code.fingerprint(row.read_for_index(@code).code))
    }

    @code.add_unique(receipt_code.fingerprint(row.read_for_index(@code).code))
    for day in row.read_for_index(@left).earlier_parts.map(part => part.day) {
      @left.add(day)
      @owner_left.add((row.owner, day))
    }

    if row.read_for_index(@left).exit is some(exit) {
      @left.add(exit.day)
      @owner_left.add((row.owner, exit.day))
    } else {
      @in_shed.add(number)
      @owner_in_shed.add(row.owner)
    }
  }
}

pub type State {
  pub post: Post = Post {},
  pub is_open: Bool = false,  // whether a supervisor has set up the post

  // By account id. These are shown to others, and email addresses aren't.
  pub names: store.Table<Text, Name> = store.Table(),

  // By their number in the register. Only access.stet and the rules can look inside one.
  pub consignments: store.Table<Int, Private<Consignment>, store.InMemory, Indexes> = store.Table(),
}

pub State is store.Tables

// Saves the goods, with a line in their history that says what has just happened to them.
pub fn State.record(
  edit self,
  tx: saved_state.Tx,
  number: Int,
  take goods: Consignment,
  event: Event,
) {
  proved require @may_become(tx, number, goods)
  proved require if @saved(number) is some(was) {
    audit.describes(event, was, goods) and goods.history.size == was.history.size
  }

  claim @follows_from(old self, tx, number)
  claim @saved(number) is some(now)
    and identical(now, Consignment { ..goods, history: now.history })
    and now.history.size == goods.history.size + 1
    and now.history[goods.history.size] == HistoryLine { at: tx.now, by: tx.user_id, event }

  owner = copy (goods.details.account else "")
  goods.history.push(HistoryLine { at: tx.now, by: tx.user_id, event })
  @consignments.put(number, Private(owner, goods))
}

spec fn State.may_become(self, tx: saved_state.Tx, number: Int, now: Consignment) -> Bool {
  was = @saved(number) else return true
  rules.is_fair(was, now, roles.with_rank(tx.role), tx.user_id, @post.day_at(tx.now))
}

// Whether that entry has changed as the rules ask.
pub spec fn State.follows_from(self, before: State, tx: saved_state.Tx, number: Int) -> Bool {
  now = @saved(number) else return false
  if @consignments.row(number)?.owner != (now.details.account else "") { return false }
  was = before.saved(number) else return true
  before.may_become(tx, number, now) and audit.is_recorded(was, now, tx.user_id, tx.now)
}

pub spec fn State.has_saved(self, number: Int, goods: Consignment) -> Bool {
  @saved(number) is some(entry) and identical(entry, goods)
}

pub spec fn State.saved(self, number: Int) -> Consignment? { inside(try @consignments.row(number)) }

pub spec fn State.saved_hold(self, number: Int, index: Int) -> Hold? {
  (try @saved(number)).holds.get(index)
}

pub const database = saved_state.Database<State>.new()

// Users sign in with an email address that they've shown is theirs. Their session is in a cookie.
pub const store_options: saved_state.Options = saved_state.Options {
  members: members.Options {
    token_transport: :cookie,
    names: :confirmed_emails,
    // So that a supervisor who leaves can be removed by another.
    top_role: Role.supervisor.rank(),
  },
}

pub State is saved_state.Stored {
  keeps_members = true
  keeps_jobs = true
  staff_role = Role.supervisor.rank()  // The lowest rank for an export that takes `Staff`.

  // This runs after every change, whichever mutation, job or sign-up made it. If a rule is broken,
  // nothing is saved. Each `proved require` also has `stet prove` show that no mutation breaks it.
  fn rules(before: State, after: State, edit tx: saved_state.Tx) {
    State { post, is_open, names, consignments } = after
    role = roles.with_rank(tx.role)

    only_own_name = names.all_changes(before.names, (member_id, _, _) => member_id == tx.user_id)
    tx.guard_rule(
      "only a supervisor sets someone else's name",
      only_own_name or role is :supervisor,
    )

    is_same_post = post == before.post and is_open == before.is_open
    tx.guard_rule("only a supervisor changes the post", is_same_post or role is :supervisor)

    has_same_books = before.consignments.size() == 0
      or (post.currency == before.post.currency and has_same_date(before.post, post, tx.now))
    kept_books =
      tx.keeps_rule("once goods are logged, the currency and the date stay", has_same_books)
    proved require kept_books

    logged_by_keeper = consignments.all_changes(before.consignments, (_, was, now) => {
      row = now else return false
      if was is not none { return true }
      role is :keeper
        and is_open
        and rules.is_fresh(inside(row), post, post.day_at(tx.now))
        and audit.is_logged(inside(row), tx.user_id, tx.now)
    })

    kept_logging =
      tx.keeps_rule("only a keeper logs goods, and nobody deletes them", logged_by_keeper)
    proved require kept_logging

    right_owner = consignments.all_changes(before.consignments, (_, _, now) => {
      row = now else return true
      row.owner == (inside(row).details.account else "")
    })

    kept_owner = tx.keeps_rule("goods belong to the account that their details name", right_owner)
    proved require kept_owner

    fair_edits = has_only_fair_edits(before, after, tx)
    kept_edits = tx.keeps_rule("an entry only changes as rules.stet allows", fair_edits)
    proved require kept_edits

    // A new code is random, so no proof could show that it differs from the old one.
    drops_codes = consignments.all_changes(before.consignments, (_, old_row, new_row) => {
      (some(was), some(now)) = (old_row, new_row) else return true
      inside(now).code != inside(was).code or not rules.leaves_account(inside(was), inside(now))
    })

    tx.guard_rule("goods that are taken off an account get a new code", drops_codes)

    all_recorded = has_only_recorded_edits(before, after, tx)
    kept_history = tx.keeps_rule("each change adds a true line to the history", all_recorded)
    proved require kept_history
  }
}

fn has_same_date(was: Post, now: Post, at: Moment) -> Bool {
  now == was or now.day_at(at) == was.day_at(at)
}

fn has_only_fair_edits(before: State, after: State, tx: saved_state.Tx) -> Bool {
  role = roles.with_rank(tx.role)
  after.consignments.all_changes(before.consignments, (_, old_row, new_row) => {
    (some(was), some(now)) = (old_row, new_row) else return true
    rules.is_fair(inside(was), inside(now), role, tx.user_id, after.post.day_at(tx.now))
  })
}

fn has_only_recorded_edits(before: State, after: State, tx: saved_state.Tx) -> Bool {
  after.consignments.all_changes(before.consignments, (_, old_row, new_row) => {
    (some(was), some(now)) = (old_row, new_row) else return true
    audit.is_recorded(inside(was), inside(now), tx.user_id, tx.now)
  })
}

fn inside(row: Private<Consignment>) -> read Consignment {
  from row

  row.read(private_rows.read_as(row.owner)) else panic("a row's owner can read it")
}
