// The traders' accounts, for the keeper to link goods to.
import text_search
import unicode
import server/backend { User }
import server/members { Member }
import ./access
import ./account
import ./roles
import ./state { database }

// The label has the email address, since anyone can join under any name.
pub data Trader { id: Text, name: Text, label: Text }

const most_matches = 8

// The owner of a whole address comes first, since any number of others may have it in their label.
export query matching(user: User, search: Text) -> List<Trader> {
  access.reader(user).check_keeper()
  typed = unicode.trim(search)
  owner = database.members().by_name(typed)
  var found = List<Trader>()
  if owner is some(member) and is_trader(member) { found.push(Trader(member)) }
  for member in database.members().list().items {
    if found.size == most_matches { break }
    if member.id == owner?.id or not is_trader(member) { continue }
    trader = Trader(member)
    if text_search.contains(trader.label, typed) { found.push(trader) }
  }

  found
}

export query linked_to(user: User, number: Int) -> Trader? {
  goods = access.goods_for_keeper(database.state(), access.reader(user), number)
  id = try goods.details.account
  if database.members().get(id) is some(member) { return Trader(member) }

  // No other account is ever removed.
  Trader { id, name: "", label: "An invitation that was withdrawn" }
}

pub fn is_trader(member: Member) -> Bool {
  roles.with_rank(member.role) is :trader and not member.disabled
}

fn Trader.new(member: Member) -> Trader {
  name = account.name_of(database.state(), member.id)
  Trader { id: member.id, name, label: "{member.name} ({name})" }
}
