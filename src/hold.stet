// A hold keeps goods in the shed for one country. Until it's lifted or withdrawn, it's always
// waiting on someone.
import ./consignment { Reason }
import ./days { Day }
import ./roles { Country }

pub type Subject = Text
  where not it.is_blank() and it.char_count() <= 80, "Say what's needed, in up to 80 characters."

pub type Note = Text where it.char_count() <= 500, "Keep this to 500 characters."

pub type AnswerText = Text
  where not it.is_blank() and it.char_count() <= 500, "Say what you did, in up to 500 characters."

// A trader's word that they've done what was asked, which the office has yet to look at.
pub data Answer { text: AnswerText, day: Day }

// The office is always that of the hold's own country.
pub type Party = trader | office

// A wait that's over. It includes both days.
pub data Wait { party: Party, first: Day, last: Day }

// An officer's word that the hold was a mistake.
pub data Withdrawal { day: Day, reason: Reason }

// `waiting_on` and `since` describe the latest wait that an officer marked. It ends when the hold
// is lifted, withdrawn or answered, and while an answer is unread, each later day is the office's.
pub data Hold {
  country: Country,
  subject: Subject,
  note: Note = "",
  waiting_on: Party,
  since: Day,
  earlier: List<Wait> = [],
  answer: Answer? = none,
  lifted_on: Day? = none,
  withdrawal: Withdrawal? = none,
  revision: Int = 0,  // of the cargo, at the lifting. Read it through `Consignment.lifting_of`.
}

pub fn Hold.is_withdrawn(self) -> Bool { @withdrawal is not none }
pub fn Hold.is_open(self) -> Bool { @ended_on() is none }

fn Hold.ended_on(self) -> Day? { @withdrawal?.day else @lifted_on }

// Who has to act next, or nobody once it has ended.
pub fn Hold.whose_move(self) -> Party? {
  if not @is_open() { return none }
  if @answer is none { @waiting_on } else { Party.office }
}

// Whether it waited on that party for any part of the day. On a day that an officer handed it from
// one to the other, it waited on both.
pub fn Hold.waited_on(self, party: Party, day: Int) -> Bool {
  is_in_latest = if @is_unread_on(day) {
    party is :office
  } else {
    @waiting_on == party and @since <= day
  }

  (is_in_latest and day <= (@ended_on() else day))
    or @earlier.any(wait => wait.party == party and wait.first <= day <= wait.last)
}

// Whether it has been withdrawn, and the day is one from its first wait through the withdrawal.
pub fn Hold.was_mistaken_on(self, day: Int) -> Bool {
  @withdrawal is some(withdrawn) and (@earlier.first()?.first else @since) <= day <= withdrawn.day
}

fn Hold.is_unread_on(self, day: Int) -> Bool { @answer is some(given) and given.day < day }

// Ends the latest wait, and begins another, which may be dated back. If an answer lay unread, the
// office keeps the whole days that it took, and today goes with the new wait.
pub fn Hold.pass_to(edit self, party: Party, since: Day, today: Day) {
  require @is_open()

  // No day of an earlier wait is forgotten, and only the days of the new one are added.
  claim every who: Party {
    every day: Int {
      if day < today or (day == today and not (old self).is_unread_on(today)) {
        @waited_on(who, day) == ((old self).waited_on(who, day) or (who == party and since <= day))
      }
    }
  }

  last = min(@answer?.day else today, today)
  @earlier.push(Wait { party: @waiting_on, first: @since, last })
  if last + 1 < today {
    @earlier.push(Wait { party: :office, first: last + 1, last: today - 1 })
  }

  @waiting_on = party
  @since = since
  @answer = none
}

// The office has been waited on since that day, or since the trader answered if that's earlier.
pub fn Hold.take_over(edit self, since: Day, today: Day) {
  require @is_open()

  @pass_to(:office, min(since, @answer?.day else since), today)
}

pub fn Hold.lift(edit self, today: Day, revision: Int) {
  require @is_open()

  // A trader whose answer was enough doesn't pay for the time that the office took to read it.
  claim if (old self).answer is some(given) {
    @waiting_on is :office and @since == given.day and @lifted_on == today
  }

  if @answer?.day is some(answered) { @pass_to(:office, answered, today) }
  @lifted_on = today
  @revision = revision
}
