// The types of slot that hold several words, and what each one may hold.
import ./kinds { Kinds }
import ./tokens { Token }

// Catalogs hold these names, so don't rename one.
pub type Stretch = | list

// What a slot has taken so far, as far as that decides how it may go on.
pub table Held | can_end: Bool {
  nothing      | false
  last_comma   | false
  enough       | true
}

// Says whether the token may stand anywhere in this type of slot.
pub fn Stretch.may_hold(self, token: Token) -> Bool {
  match self {
    :list =>
      is_comma(token) or (not token.is_joining_slash and Kinds.accepting(token.text).has(:word))
  }
}

// Returns what the slot holds with one more token, or none if it can't take that one next.
pub fn Stretch.after(self, held: Held, token: Token) -> Held? {
  if not @may_hold(token) { return none }
  match self {
    :list => list_after(held, is_comma(token))
  }
}

table list_after(held: Held, is_comma: Bool) -> Held? {
  :nothing or :last_comma | false => :enough
  :enough                 | true  => :last_comma
  _                       | _     => none
}

fn is_comma(token: Token) -> Bool { token.text == ",".bytes }
