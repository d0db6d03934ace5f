// What the server saves, and the rules that it follows. Rows are held in memory, and each change is
// synced to a log on disk before the reply is sent.
import server/members
import server/private_rows { Private }
import server/saved_state
import server/store
import ./consignment { Consignment, Name }
import ./post { Post }
import ./roles
import ./roles { Role }

pub type State {
  pub post: Post = Post {},
  pub is_open: Bool = false,  // whether a supervisor has set up the post

  // By account id. These are shown to others, and email addresses aren't.
  pub names: store.Table<Text, Name> = store.Table(),

  // By their number in the register. Only access.stet and the rules can look inside one.
  pub consignments: store.Table<Int, Private<Consignment>> = store.Table(),
}

pub State is store.Tables

pub const database = saved_state.Database<State>.new()

// Users sign in with an email address that they've shown is theirs. Their session is in a cookie.
pub const store_options: saved_state.Options = saved_state.Options {
  members: members.Options {
    token_transport: :cookie,
    names: :confirmed_emails,
    // So that a supervisor who leaves can be removed by another.
    top_role: Role.supervisor.rank(),
  },
}

pub State is saved_state.Stored {
  keeps_members = true
  keeps_jobs = true
  staff_role = Role.supervisor.rank()  // The lowest rank for an export that takes `Staff`.

  // This runs after every change, whichever mutation, job or sign-up made it. If a rule is broken,
  // nothing is saved. Each `proved require` also has `stet prove` show that no mutation breaks it.
  fn rules(before: State, after: State, edit tx: saved_state.Tx) {
    State { post, is_open, names, consignments } = after
    role = roles.with_rank(tx.role)

    only_own_name = names.all_changes(before.names, (member_id, _, _) => member_id == tx.user_id)
    tx.guard_rule(
      "only a supervisor sets someone else's name",
      only_own_name or role is :supervisor,
    )

    is_same_post = post == before.post and is_open == before.is_open
    tx.guard_rule("only a supervisor changes the post", is_same_post or role is :supervisor)

    by_keeper = consignments.all_changes(before.consignments, (_, _, _) => role is :keeper)
    kept_by_keeper = tx.keeps_rule("only a keeper logs goods", by_keeper)
    proved require kept_by_keeper
  }
}
