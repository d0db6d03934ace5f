// The traders' accounts, for the keeper to link goods to.
import text_search
import server/backend { User }
import server/members { Member }
import ./access
import ./account
import ./roles
import ./state { database }

// The label has the email address, since anyone can join under any name.
pub data Trader { id: Text, name: Text, label: Text }

const most_matches = 8

export query matching(user: User, search: Text) -> List<Trader> {
  access.reader(user).check_keeper()
  var found = List<Trader>()
  for member in database.members().list().items {
    if found.size == most_matches { break }
    trader = Trader(member)
    if is_trader(member) and text_search.contains(trader.label, search) { found.push(trader) }
  }

  found
}

export query linked_to(user: User, number: Int) -> Trader? {
  goods = access.goods_for_keeper(database.state(), access.reader(user), number)
  Trader(try database.members().get(try goods.details.account))
}

pub fn is_trader(member: Member) -> Bool {
  roles.with_rank(member.role) is :trader and not member.disabled
}

fn Trader.new(member: Member) -> Trader {
  name = account.name_of(database.state(), member.id)
  Trader { id: member.id, name, label: "{member.name} ({name})" }
}
