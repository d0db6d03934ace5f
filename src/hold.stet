// A hold keeps goods in the shed for one country. Until it's lifted, it's always waiting on
// someone.
import ./days { Day }
import ./roles { Country }

pub type Subject = Text
  where not it.is_blank() and it.char_count() <= 80, "Say what's needed, in up to 80 characters."

pub type Note = Text where it.char_count() <= 500, "Keep this to 500 characters."

pub type AnswerText = Text
  where not it.is_blank() and it.char_count() <= 500, "Say what you did, in up to 500 characters."

// A trader's word that they've done what was asked, which the office has yet to look at.
pub data Answer { text: AnswerText, day: Day }

// The office is always that of the hold's own country.
pub type Party = trader | office

// A wait that's over. It includes both days.
pub data Wait { party: Party, first: Day, last: Day }

// `waiting_on` and `since` describe the latest wait, which ends when the hold is lifted.
pub data Hold {
  country: Country,
  subject: Subject,
  note: Note = "",
  waiting_on: Party,
  since: Day,
  earlier: List<Wait> = [],
  answer: Answer? = none,
  lifted_on: Day? = none,
}

pub fn Hold.is_lifted(self) -> Bool { @lifted_on is not none }

// Whether it waited on that party for any part of the day. On a day that it changed hands, it
// waited on both.
pub fn Hold.waited_on(self, party: Party, day: Int) -> Bool {
  is_in_latest = @waiting_on == party and @since <= day <= (@lifted_on else day)
  is_in_latest or @earlier.any(wait => wait.party == party and wait.first <= day <= wait.last)
}

// Ends the latest wait today, and begins another, which may be dated back.
pub fn Hold.pass_to(edit self, party: Party, since: Day, today: Day) {
  require not @is_lifted()

  // No day of an earlier wait is forgotten, and only the days of the new one are added.
  claim every who: Party {
    every day: Int {
      if day <= today {
        @waited_on(who, day) == ((old self).waited_on(who, day) or (who == party and since <= day))
      }
    }
  }

  @earlier.push(Wait { party: @waiting_on, first: @since, last: today })
  @waiting_on = party
  @since = since
  @answer = none
}

// The office has been waited on since that day, or since the trader answered if that's earlier.
pub fn Hold.take_over(edit self, since: Day, today: Day) {
  require not @is_lifted()

  @pass_to(:office, min(since, @answer?.day else since), today)
}

pub fn Hold.lift(edit self, today: Day) {
  require not @is_lifted()

  // A trader whose answer was enough doesn't pay for the time that the office took to read it.
  claim if (old self).answer is some(given) {
    @waiting_on is :office and @since == given.day and @lifted_on == today
  }

  if @answer?.day is some(answered) { @pass_to(:office, answered, today) }
  @lifted_on = today
}
