// Who may see and do what. Queries and mutations get their rows from these functions, and don't
// test the caller themselves.
import calls
import server/backend { Tx, User }
import server/private_rows { Private }
import ./consignment { Consignment }
import ./receipt_code { fingerprint }
import ./roles
import ./roles { Country, Role }
import ./state { State }

// Who is asking. Only this module can make one, so an export can't ask as someone else.
pub check Caller { id: Text, role: Role }

pub fn reader(user: User) -> Caller { Caller { id: user.id, role: roles.with_rank(user.role) } }
pub fn writer(tx: Tx) -> Caller { Caller { id: tx.user_id, role: roles.with_rank(tx.role) } }

pub fn Caller.works_here(self) -> Bool { @role is not :trader }
pub fn Caller.country(self) -> Country? { @role.country() }
pub fn Caller.owns(self, entry: Consignment) -> Bool { entry.details.account == @id }

// ## Seeing

// Those who work at the post see every entry, and a trader sees their own.
spec fn may_see(caller: Caller, stored: Private<Consignment>) -> Bool {
  caller.role != :trader or (stored.owner != "" and stored.owner == caller.id)
}

pub fn open(caller: Caller, stored: Private<Consignment>) -> read Consignment? {
  from stored
  claim (result is not none) == may_see(caller, stored)

  // A visitor's id is empty, and so is the owner of goods that are on no account.
  if caller.role is :trader and caller.id == "" { return none }
  owner = if caller.role is :trader { caller.id } else { stored.owner }
  stored.read(private_rows.read_as(owner))
}

// Someone else's goods get the same answer as a number that isn't in use.
pub fn goods(db: State, caller: Caller, number: Int) -> Consignment {
  claim if succeeds { db.has_saved(number, result) }
  claim succeeds == (db.consignments.row(number) is some(row) and may_see(caller, row))

  missing = "There are no goods with that number for you to see."
  stored = db.consignments.get(number) else fail calls.not_found(missing)
  open(caller, stored) else fail calls.not_found(missing)
}

// Anyone who has a receipt's code may see that one entry. This returns its number too.
pub fn with_code(db: State, code: Str) -> (Int, Consignment)? {
  claim if result is some((_, found)) { fingerprint(found.code) == fingerprint(code) }

  (number, stored) = try db.consignments.find(it => it.code, fingerprint(code))
  (number, try stored.read(private_rows.read_as(stored.owner)))
}

// The goods, if they're in the shed and on that account. This is for mail, which has no caller.
pub fn goods_to_mail_about(db: State, account: Str, number: Int) -> Consignment? {
  goods_in_shed(db, Caller { id: account, role: :trader }, number) catch _ { return none }
}

pub fn code_for(caller: Caller, entry: Consignment) -> Text? {
  if caller.role is :keeper or caller.owns(entry) { entry.code } else { none }
}

// The goods that haven't left, by number.
pub fn all_in_shed(db: State, caller: Caller) -> Map<Int, Consignment> {
  caller.check_works_here()
  all_of(db, caller, db.consignments.all_by(it => it.in_shed).keys())
}

pub fn own_in_shed(db: State, caller: Caller) -> Map<Int, Consignment> {
  all_of(db, caller, db.consignments.all_with_key(it => it.owner_in_shed, caller.id).keys())
}

// The entries of which a part left, or that were struck out, on those days or between them. A
// trader gets only their own.
pub fn left_between(db: State, caller: Caller, first: Int, last: Int) -> Map<Int, Consignment> {
  numbers = if caller.works_here() {
    db.consignments.all_by(it => it.left).from(first).through(last).keys()
  } else {
    db.consignments
      .all_by(it => it.owner_left)
      .from((caller.id, first))
      .through((caller.id, last))
      .keys()
  }

  // An entry is found once for each of its days.
  all_of(db, caller, Set.of(numbers).keys())
}

fn all_of(db: State, caller: Caller, numbers: [Int]) -> Map<Int, Consignment> {
  Map.of(numbers, number => (number, goods(db, caller, number)))
}

fn Caller.check_works_here(self) {
  if not @works_here() {
    fail calls.forbidden("Only those who work at the post can see the register.")
  }
}

// ## Doing

fn goods_in_shed(db: State, caller: Caller, number: Int) -> Consignment {
  claim if succeeds { db.has_saved(number, result) and result.exit is none }
  claim succeeds == (goods(db, caller, number) returns entry and entry.exit is none)

  found = goods(db, caller, number)
  match found.exit?.way {
    some(:collected(_)) => fail calls.invalid("These goods have already left the shed.")
    some(:struck_out(_)) => fail calls.invalid("This entry has been struck out.")
    none => found
  }
}

pub fn goods_for_owner(db: State, caller: Caller, number: Int) -> Consignment {
  claim if succeeds {
    db.has_saved(number, result) and result.details.account == caller.id
  }

  found = goods_in_shed(db, caller, number)
  if not caller.owns(found) {
    fail calls.forbidden("Only the goods' own trader can do that.")
  }

  found
}

// Nobody acts for the post on their own goods.
pub fn goods_for_post(db: State, caller: Caller, number: Int) -> Consignment {
  found = goods_in_shed(db, caller, number)
  if caller.owns(found) {
    fail calls.forbidden("These goods are on your own account, so a colleague must deal with them.")
  }

  found
}

pub fn goods_for_keeper(db: State, caller: Caller, number: Int) -> Consignment {
  caller.check_keeper()
  goods_for_post(db, caller, number)
}

pub fn Caller.check_keeper(self) {
  if @role is not :keeper { fail calls.forbidden("Only the shed keeper can do that.") }
}

// Returns the country that the caller is an officer of.
pub fn Caller.officer_of(self) -> Country {
  @country() else fail calls.forbidden("Only an officer can place, change or lift a hold.")
}

// Returns the goods, if the hold at `index` is one that the caller may change, lift or withdraw.
pub fn goods_with_own_hold(db: State, caller: Caller, number: Int, index: Int) -> Consignment {
  country = caller.officer_of()
  found = goods_for_post(db, caller, number)
  hold = found.holds.get(index) else fail calls.not_found("There's no such hold.")
  if hold.country != country {
    fail calls.forbidden(
      "Only an officer of {db.post.name_of(hold.country)} can change or lift that hold."
    )
  }

  if hold.is_withdrawn() { fail calls.invalid("That hold has been withdrawn.") }
  if not hold.is_open() { fail calls.invalid("That hold has already been lifted.") }
  found
}
