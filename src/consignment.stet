// One entry in the shed's register.
import server/store
import ./days { Day }
import ./hold { AnswerText, Hold, Note, Party }
import ./older_entries { ConsignmentV1 }
import ./roles { Country }
import ./tariff { Bill, Tariff }

// A form shows the message that follows each `where`.
pub type Name = Text
  where not it.is_blank() and it.char_count() <= 100, "Enter a name of up to 100 characters."

pub type Goods = Text
  where not it.is_blank() and it.char_count() <= 120, "Describe the goods in up to 120 characters."

pub type Reason = Text
  where not it.is_blank() and it.char_count() <= 200, "Give a reason of up to 200 characters."

pub type ShortText = Text where it.char_count() <= 40, "Keep this to 40 characters."
pub type Spaces = Int where 1 <= it <= 999, "Enter from 1 to 999 pallet spaces."

// What the keeper writes down at the door.
pub data Details {
  goods: Goods,
  spaces: Spaces = 1,
  bound_for: Country,
  vehicle: ShortText = "",
  trader_name: Name,
  phone: ShortText = "",
  account: Text? = none,  // the id of the trader's account, if they have one
}

// What the goods are, which is what a country clears.
pub data Cargo { goods: Goods, spaces: Spaces, bound_for: Country }

pub fn Details.cargo(self) -> Cargo {
  Cargo { goods: @goods, spaces: @spaces, bound_for: @bound_for }
}

// Some pallet spaces that left together, and what was paid for them.
pub data Part { day: Day, spaces: Int, collected_by: Name, paid: Bill }

// How an entry was closed. If it was collected, this is its last part.
pub type WayOut = collected(by: Name) | struck_out(reason: Reason)
pub data Exit { day: Day, paid: Bill, way: WayOut }

// The hold at `index` began to wait on someone.
pub data Turn { index: Int, party: Party, since: Day, note: Note }

pub type Event =
  | logged
  | corrected(was: Details, now: Details)
  | placed(Turn)
  | passed(Turn)
  | answered(index: Int, text: AnswerText)
  | lifted(index: Int)
  | cleared(Country)
  | closed(WayOut)
  | part_left(index: Int)  // in `earlier_parts`
  | withdrawn(index: Int)

// `by` is an account's id.
pub data HistoryLine { at: Moment, by: Text, event: Event }

pub data Consignment {
  details: Details,
  code: Text,  // on the receipt
  arrived: Day,
  tariff: Tariff,          // as it was when the goods were logged
  holds: List<Hold> = [],  // in the order that they were placed
  // those that left some spaces behind, in the order that they went
  earlier_parts: List<Part> = [],
  exit: Exit? = none,
  history: List<HistoryLine> = [],
  revised_on: List<Day> = [],  // the day of each correction to the cargo, in order
}

pub Consignment is store.Row {
  version = 2
  fn upgrade(take old: ConsignmentV1) -> Consignment { older_entries.with_revisions(old) }
}

// How many times the cargo has been corrected.
pub fn Consignment.revision(self) -> Int { @revised_on.size }

// A hold's lifting, or a clearing. It's for the cargo as it then was, so the next correction to
// that outdates it.
pub data Lifting { day: Day, outdated_on: Day? }

// This is none if the hold is open, or was withdrawn.
pub fn Consignment.lifting_of(self, hold: Hold) -> Lifting? {
  if hold.is_withdrawn() { return none }
  Lifting { day: try hold.lifted_on, outdated_on: @revised_on.get(hold.revision) }
}

pub fn Lifting.is_outdated(self) -> Bool { @outdated_on is not none }

// For the bill, a lifting counts from the next day, through the day on which it's outdated.
pub fn Lifting.counts_on(self, day: Int) -> Bool {
  if @outdated_on is some(last) { @day < day <= last } else { @day < day }
}

// Where the goods stand with one country. If its open holds wait on both, that's `with_office`.
// With none open, it's `done` if it has lifted a hold or cleared the goods as they're now
// described.
pub type Stance = not_seen | with_office | with_trader | done

pub fn Consignment.stance_of(self, country: Country) -> Stance {
  if @holds.any(hold => hold.country == country and hold.is_open()) {
    is_with_office = @holds.any(hold => hold.country == country and hold.whose_move() == :office)
    return if is_with_office { :with_office } else { :with_trader }
  }

  has_lifted = @holds.any(hold => {
    hold.country == country and @lifting_of(hold) is some(lifting) and not lifting.is_outdated()
  })

  if has_lifted { :done } else { :not_seen }
}

// The spaces that are still in the shed.
pub fn Consignment.remaining(self) -> Int {
  if @exit is none { @spaces_after_earlier_parts() } else { 0 }
}

// Every part that has left, in order. Goods that left all at once are one part.
pub fn Consignment.parts(self) -> List<Part> {
  if @last_part() is some(last) { @earlier_parts + [last] } else { @earlier_parts }
}

// The part that emptied the entry, which is saved as its exit.
pub fn Consignment.last_part(self) -> Part? {
  some(Exit { day, paid, way: :collected(collected_by) }) = @exit else return none
  Part { day, spaces: @spaces_after_earlier_parts(), collected_by, paid }
}

fn Consignment.spaces_after_earlier_parts(self) -> Int {
  @details.spaces - @earlier_parts.sum(part => part.spaces)
}
