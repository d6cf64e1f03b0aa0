// The types of slot that hold several words, what each one may hold, and where a line could get
// one.
import unicode
import ./kinds { Kinds }
import ./tokens { Token }

// Catalogs hold these names, so don't rename one.
pub type Stretch = text | list

// Such a slot in its template. `closer` is the quote or closing bracket right after it, if any.
pub data WideSlot { stretch: Stretch, closer: u8? }

// What a slot has taken so far, as far as that decides how it may go on.
pub table Held | can_end: Bool {
  nothing      | false
  only_marks   | true
  lone_outcome | false
  last_comma   | false
  enough       | true
}

const closers = ascii_set("\"')]}")

// `next` is the fixed text that comes right after the slot.
pub fn Stretch.before(self, next: [u8]) -> WideSlot {
  WideSlot { stretch: self, closer: if next is [mark] and closers.has(mark) { mark } else { none } }
}

// Says whether the token may stand anywhere in this slot.
pub fn WideSlot.may_hold(self, token: Token) -> Bool {
  if token.text is [mark] and @closer == mark { return false }
  if @as_held(token).has_severity() { return false }
  match @stretch {
    :text => true
    :list => is_comma(token) or Kinds.accepting(token).has(:word)
  }
}

// Returns what the slot holds with one more token, or none if it can't take that one next.
pub fn WideSlot.after(self, held: Held, token: Token) -> Held? {
  if not @may_hold(token) { return none }
  match @stretch {
    :text => text_after(held, @as_held(token))
    :list => list_after(held, is_comma(token))
  }
}

fn WideSlot.as_held(self, token: Token) -> Token {
  if @stretch == :text and @closer is some('"' | '\'') { token.between_quotes() } else { token }
}

fn text_after(held: Held, token: Token) -> Held {
  if held == :enough { return held }
  match token.meaning() {
    :no_word => if held == :nothing { :only_marks } else { held }
    :lone_outcome if held is :nothing | :only_marks => :lone_outcome
    else => :enough
  }
}

table list_after(held: Held, is_comma: Bool) -> Held? {
  :nothing or :last_comma | false => :enough
  :enough                 | true  => :last_comma
  _                       | _     => none
}

// The tokens between a pair of quotes or brackets.
pub data Span { stretch: Stretch, start: Size, end: Size }

// Returns the stretches of a line that could become slots, in order.
pub fn find(line: [Token]) -> List<Span> {
  var spans = List<Span>(), at: Size = 0
  while at < line.size {
    span = span_opened_at(line, at) else {
      at += 1
      continue
    }

    slot = span.stretch.before(line[span.end].text)
    if slot.could_hold(line[span.start..span.end]) { spans.push(span) }
    at = span.end + 1
  }

  spans
}

fn span_opened_at(line: [Token], at: Size) -> Span? {
  [mark] = line[at].text else return none
  start = at + 1
  rest = line[start..]
  if mark is '"' | '\'' and can_open_quote(line[..start]) {
    size = try rest.find_where(token => token.text == [mark])
    return Span { stretch: :text, start, end: start + size }
  }

  closer = try closing_bracket(mark)
  size = try rest.find_where(token => not token.is_word() and not is_comma(token))
  if rest[size].text == [closer] { Span { stretch: :list, start, end: start + size } } else { none }
}

table closing_bracket(mark: u8) -> u8? {
  '['  => ']'
  '('  => ')'
  else => none
}

// `head` ends with the quote. One after = or : often opens the message itself, as in msg="…".
fn can_open_quote(head: [Token]) -> Bool {
  match head {
    [.., lead, quote] if not quote.gap.is_empty() => can_lead_quote(lead)
    [.., lead, escape, _] =>
      escape.text == "\\".bytes and not escape.gap.is_empty() and can_lead_quote(lead)
    else => false
  }
}

// A word that looks like data leads no quote, even if it disguises an outcome. That only makes for
// fewer slots, so taking it at face value can't hide an error.
fn can_lead_quote(token: Token) -> Bool {
  token.is_word()
    and token.text.utf8_lossy().chars.any(char => unicode.is_letter(char))
    and not Kinds.accepting(Token.at_face_value(token.text)).has(:value)
    and not token.has_severity()
}

fn WideSlot.could_hold(self, inside: [Token]) -> Bool {
  var held = Held.nothing
  for token in inside { held = @after(held, token) else return false }
  held.can_end
}

fn is_comma(token: Token) -> Bool { token.text == ",".bytes }
