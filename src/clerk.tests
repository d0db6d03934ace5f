// A plain model of one entry, written from NOTES.md, which tally.tests and charges.tests compare
// with the app. The clerk keeps no dates. He has a slate with a line for each day, and chalks up
// who was waited on. He calls none of the app's code, so that a slip there isn't his too.
import ./hold { Party }
import ./roles { Country }

// The owner and the stranger are both traders.
pub type Person = owner | stranger | officer(Country) | keeper | supervisor

pub const everyone: List<Person> = [
  :owner, :stranger, :officer(:first), :officer(:second), :keeper, :supervisor,
]

pub type Slot = u8  // which hold
pub type DaysBack = Int where -1 <= it <= 3
pub type FewSpaces = Int where 1 <= it <= 3
pub type PartSize = Int where 0 <= it <= 4

// Who a hold is to wait on, and from when, if the officer gives a date.
pub data Asked { party: Party, back: DaysBack? = none }

pub type Act =
  | place(Country, Asked)
  | pass(Slot, Asked)
  | answer(Slot)
  | lift(Slot)
  | withdraw(Slot)
  | clear(Country)
  | correct(FewSpaces)
  | release
  | release_part(PartSize)
  | strike_out

// A hold, which waits on nobody once it's lifted or withdrawn. `placed` and `answered` are lines of
// the slate.
data Tag {
  country: Country,
  placed: Int,
  waiting_on: Party?,
  answered: Int? = none,
  is_a_look: Bool = true,  // until it's withdrawn, or the goods change after it has ended
}

// `askers` are the holds that waited on the trader.
data Line { offices: Set<Country> = Set(), askers: Set<Int> = Set(), is_left_lying: Bool = false }

// What he copies from a part's gate pass. `day` is a line of the slate.
pub data Stub { day: Int, spaces: Int, charged_days: Int }

pub type Clerk {
  free_days: Int,
  pub readonly spaces: Int,  // that are still in the shed
  pub readonly stubs: List<Stub> = [],
  tags: List<Tag> = [],
  slate: List<Line> = [Line {}],
  pub readonly is_closed: Bool = false,
}

pub fn Clerk.new(free_days: Int, spaces: Int) -> Clerk { Clerk { free_days, spaces } }

// Points a generated act at one of the holds that there are, so that few acts are wasted.
pub fn Clerk.aimed(self, act: Act) -> Act {
  holds = u8(max(1, @tags.size))
  match act {
    :pass(slot, asked) => :pass(slot % holds, asked)
    :answer(slot) => :answer(slot % holds)
    :lift(slot) => :lift(slot % holds)
    :withdraw(slot) => :withdraw(slot % holds)
    else => act
  }
}

// Returns the one person who may do this now, if anyone may.
pub fn Clerk.who_may(self, act: Act) -> Person? {
  if @is_closed { return none }
  match act {
    :place(country, asked) if @may_ask(asked) => :officer(country)
    :pass(slot, asked) if @is_open(slot) and @may_ask(asked) => :officer(@tags[slot].country)
    :answer(slot) if @awaits_answer(slot) => :owner
    :lift(slot) | :withdraw(slot) if @is_open(slot) => :officer(@tags[slot].country)
    :clear(country) if not @has_looked(country) => :officer(country)
    :correct(spaces) if spaces == @spaces + @stubs.sum(stub => stub.spaces) => :keeper
    :correct(_) if @stubs.is_empty() and not (@is_done(:first) or @is_done(:second)) => :keeper
    :release if @none_is_open() => :keeper
    :release_part(spaces) if @none_is_open() and 1 <= spaces <= @spaces => :keeper
    :strike_out if @tags.is_empty() and @stubs.is_empty() => :keeper
    else => none
  }
}

// Chalks up something that `who_may` allows.
pub fn Clerk.note(edit self, act: Act) {
  match act {
    :place(country, asked) => {
      @tags.push(Tag { country, placed: @today(), waiting_on: asked.party })
      @chalk(@tags.size - 1, asked.party, @today() - (asked.back else 0))
    }
    :pass(slot, asked) => {
      if asked.party is :office { @accept_answer(slot) }
      @tags[slot] = Tag { ..@tags[slot], waiting_on: asked.party, answered: none }
      @chalk(slot, asked.party, @today() - (asked.back else 0))
    }
    :answer(slot) => @tags[slot].answered = @today()
    :lift(slot) => {
      @accept_answer(slot)
      @tags[slot] = Tag { ..@tags[slot], waiting_on: none, answered: none }
    }
    :withdraw(slot) => @rub_out(slot)
    :clear(country) => {
      @tags.push(Tag { country, placed: @today(), waiting_on: none })
      @chalk(@tags.size - 1, :office, @today())
    }
    :correct(spaces) => @recount(spaces - @stubs.sum(stub => stub.spaces))
    :release => @let_out(@spaces)
    :release_part(spaces) => @let_out(spaces)
    :strike_out => @is_closed = true
  }
}

fn Clerk.recount(edit self, spaces: Int) {
  if spaces == @spaces { return }
  @spaces = spaces
  for edit tag in @tags {
    if tag.waiting_on is none { tag.is_a_look = false }
  }
}

// He never rubs out an office's mark, and gives it today too if an answer was lying unread.
fn Clerk.rub_out(edit self, slot: Int) {
  if @tags[slot].answered is some(day) and day < @today() { @chalk(slot, :office, @today()) }
  for edit line in @slate[@tags[slot].placed..] {
    _ = line.askers.swap_remove(slot)
    line.is_left_lying = false
  }

  @tags[slot] = Tag { ..@tags[slot], waiting_on: none, answered: none, is_a_look: false }
}

fn Clerk.let_out(edit self, take spaces: Int) {
  @stubs.push(Stub {
    day: @today(),
    spaces,
    charged_days: @charged().count(is_charged => is_charged),
  })

  @spaces -= spaces
  @is_closed = @spaces == 0
}

pub fn Clerk.begin_day(edit self) {
  if @is_closed { return }
  @slate = @slate_at_midnight()
  is_left_lying = @has_looked(:first) and @has_looked(:second) and @none_is_open()
  @slate.push(Line { is_left_lying })
  for slot, tag in copy @tags {
    if tag.waiting_on is some(party) and tag.answered is none { @chalk(slot, party, @today()) }
  }
}

// The slate if nothing else happens today. An earlier day's answer that's still unread by then
// makes the day that office's.
fn Clerk.slate_at_midnight(self) -> List<Line> {
  var slate = copy @slate
  for tag in @tags {
    if tag.answered is some(day) and day < @today() { slate[@today()].offices.add(tag.country) }
  }

  slate
}

// Whether each day in the shed is charged.
pub fn Clerk.charged(self) -> List<Bool> {
  slate = @slate_at_midnight()
  List.filled_by(
    slate.size,
    day => day >= @free_days and slate[day].is_traders() and slate[day].offices.is_empty(),
  )
}

fn Line.is_traders(self) -> Bool { @is_left_lying or not @askers.is_empty() }

// How many days that office took, after the free ones.
pub fn Clerk.office_days(self, country: Country) -> Int {
  @slate_at_midnight()[min(@free_days, @slate.size)..].count(line => line.offices.has(country))
}

fn Clerk.chalk(edit self, slot: Int, party: Party, from: Int) {
  country = @tags[slot].country
  for edit line in @slate[from..] {
    if party is :office { line.offices.add(country) } else { line.askers.add(slot) }
  }
}

fn Clerk.accept_answer(edit self, slot: Int) {
  if @tags[slot].answered is some(day) { @chalk(slot, :office, day) }
}

fn Clerk.may_ask(self, asked: Asked) -> Bool {
  back = asked.back else 0
  back == 0 or (asked.party is :office and 0 < back <= @today() - (@stubs.last()?.day else 0))
}

fn Clerk.awaits_answer(self, slot: Int) -> Bool {
  @tags.get(slot) is some(Tag { waiting_on: some(:trader), answered: none, .. })
}

fn Clerk.today(self) -> Int { @slate.size - 1 }
fn Clerk.is_open(self, slot: Int) -> Bool { @tags.get(slot)?.waiting_on is not none }
fn Clerk.none_is_open(self) -> Bool { @tags.all(tag => tag.waiting_on is none) }

pub fn Clerk.has_looked(self, country: Country) -> Bool {
  @tags.any(tag => tag.country == country and tag.is_a_look)
}

pub fn Clerk.is_done(self, country: Country) -> Bool {
  @has_looked(country) and @tags.all(tag => tag.country != country or tag.waiting_on is none)
}
