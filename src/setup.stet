// The supervisor names the post and its two countries, and sets the tariff.
import calls { Edit }
import tzdata
import unicode
import server/backend { Now, Staff }
import ./post { Post }
import ./state { State }

export query zones(_: Staff, _db: State) -> List<Text> { tzdata.names() }

// Saving for the first time opens the shed.
// allow(mass-assignment): every field of a Post is the supervisor's to set.
export mutation save(_: Staff, edit db: State, now: Now, change: Edit<Post>) -> Post {
  wanted = change.over(db.post)
  check_makes_sense(wanted)
  if db.consignments.size() > 0 { check_keeps_the_books(db.post, wanted, now) }
  db.post = wanted
  db.is_open = true
  wanted
}

fn check_makes_sense(wanted: Post) {
  if tzdata.load(wanted.zone) is none {
    fail calls.invalid("Choose a time zone from the list.", field: "zone")
  }

  if unicode.name_key(wanted.first_country) == unicode.name_key(wanted.second_country) {
    fail calls.invalid("The two countries need different names.", field: "second_country")
  }
}

// Once the register has entries, their amounts can't change currency, and the date can't jump.
fn check_keeps_the_books(current: Post, wanted: Post, now: Moment) {
  if wanted.currency != current.currency {
    fail calls.invalid("The register already has amounts in {current.currency}.", field: "currency")
  }

  if wanted.day_at(now) != current.day_at(now) {
    fail calls.invalid(
      "It's another date there right now, which would change the bills. Try at an hour when the dates agree.",
      field: "zone",
    )
  }
}
