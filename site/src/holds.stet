// What the screens ask about a hold. A server's methods don't reach the page, so these are here.
import ../../src/shown_hold { ShownHold }

pub fn is_open(hold: ShownHold) -> Bool { hold.state is not :lifted | :withdrawn(_) }
pub fn needs_answer(hold: ShownHold) -> Bool { hold.state is :with_trader }
pub fn needs_office(hold: ShownHold) -> Bool { hold.state is :with_office | :answered(_) }
pub fn is_withdrawn(hold: ShownHold) -> Bool { hold.state is :withdrawn(_) }
