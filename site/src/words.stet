// How the page words things, so that every screen says them the same way.
import ../../src/post { Post }
import ../../src/roles { Country, Role }

pub fn country(post: Post, which: Country) -> Text {
  if which is :first { post.first_country } else { post.second_country }
}

pub fn role(post: Post, which: Role) -> Text {
  match which {
    :trader => "Trader"
    :first_officer => "{post.first_country} officer"
    :second_officer => "{post.second_country} officer"
    :keeper => "Shed keeper"
    :supervisor => "Supervisor"
  }
}
