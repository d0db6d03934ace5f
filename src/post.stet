// The border post, as the supervisor has set it up.
import json { Json }
import tzdata
import ./consignment { Name }
import ./days { Day }
import ./roles { Country }
import ./tariff { Tariff }

pub type CountryName = Text
  where not it.is_blank() and it.char_count() <= 24, "Enter a name of up to 24 characters."

pub type Currency = Text
  where it.size == 3 and it.bytes.all(letter => letter is 'A'..='Z'),
    "Enter three capitals, such as USD."

pub data Post {
  name: Name = "Holding Shed",
  first_country: CountryName = "Country A",
  second_country: CountryName = "Country B",
  zone: Text = "UTC",
  currency: Currency = "USD",
  tariff: Tariff = Tariff { free_days: 3, rate: 5.00 },
}

// Everyone may see all of it.
pub Post is Json

// A day ends at midnight at the post, wherever the server or the reader is.
pub fn Post.day_at(self, moment: Moment) -> Day {
  zone = tzdata.load(@zone) else panic("a zone is checked before it's saved")
  zone.to_local(moment).date.day_number()
}

pub fn Post.name_of(self, country: Country) -> Text {
  if country is :first { @first_country } else { @second_country }
}
