// The types of slot that hold several words, and what each one may hold.
import ./kinds { Kinds }
import ./tokens { Token }

// Catalogs hold these names, so don't rename one.
pub type Stretch = text | list

// Such a slot in its template. `closer` is the quote or closing bracket right after it, if any.
pub data WideSlot { stretch: Stretch, closer: u8? }

// What a slot has taken so far, as far as that decides how it may go on.
pub table Held | can_end: Bool {
  nothing      | false
  only_marks   | true
  lone_outcome | false
  last_comma   | false
  enough       | true
}

const closers = ascii_set("\"')]}")

// `next` is the fixed text that comes right after the slot.
pub fn Stretch.before(self, next: [u8]) -> WideSlot {
  WideSlot { stretch: self, closer: if next is [mark] and closers.has(mark) { mark } else { none } }
}

// Says whether the token may stand anywhere in this slot.
pub fn WideSlot.may_hold(self, token: Token) -> Bool {
  if token.text is [mark] and @closer == mark { return false }
  match @stretch {
    :text => not tokens.is_severity(token.text)
    :list => is_comma(token) or (is_word(token) and Kinds.accepting(token.text).has(:word))
  }
}

// Returns what the slot holds with one more token, or none if it can't take that one next.
pub fn WideSlot.after(self, held: Held, token: Token) -> Held? {
  if not @may_hold(token) { return none }
  match @stretch {
    :text => text_after(held, token)
    :list => list_after(held, is_comma(token))
  }
}

fn text_after(held: Held, token: Token) -> Held {
  if not is_word(token) {
    return if held == :nothing { :only_marks } else { held }
  }

  if held is :nothing | :only_marks and kinds.is_status(token.text) {
    :lone_outcome
  } else {
    :enough
  }
}

table list_after(held: Held, is_comma: Bool) -> Held? {
  :nothing or :last_comma | false => :enough
  :enough                 | true  => :last_comma
  _                       | _     => none
}

fn is_word(token: Token) -> Bool { not token.is_joining_slash and tokens.is_word(token.text) }

fn is_comma(token: Token) -> Bool { token.text == ",".bytes }
