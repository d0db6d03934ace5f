// How the page words things, so that every screen says them the same way.
import ../../src/roles { Role }

pub fn role(of: Role) -> Text {
  match of {
    :trader => "Trader"
    :first_officer => "Country A officer"
    :second_officer => "Country B officer"
    :keeper => "Shed keeper"
    :supervisor => "Supervisor"
  }
}
