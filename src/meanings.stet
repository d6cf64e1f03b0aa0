// What a token says. A change of severity or outcome is another kind of message, however alike the
// lines are. If a slot could hold either, "backup failed" would hide in the template of "backup
// finished". So other modules can only ask this of a whole token, which knows what it disguises.
part of tokens

// A status is a severity or an outcome. Only a disguised token can have several words in it.
pub table Meaning     | has_status: Bool {
  no_word             | false
  plain_word          | false
  lone_outcome        | true
  outcome_among_words | true
  severity            | true
}

pub fn Token.meaning(self) -> Meaning {
  if @has_severity() { return :severity }
  if @disguised is some(meaning) { return meaning }
  if not @is_word() { return :no_word }
  if is_outcome(@text) { :lone_outcome } else { :plain_word }
}

// Says whether the meaning is a severity, without the cost of looking for an outcome.
pub fn Token.has_severity(self) -> Bool { @disguised == :severity or is_severity(@text) }

// Says whether a token was split off as a word, and not as a mark or the end of the line, whatever
// it means. A path or a URL may end in a separator, as /find?q= does, but only a mark begins with
// one.
pub fn Token.is_word(self) -> Bool {
  @text.last() is some(last)
    and not @is_joining_slash
    and not separators.has(@text[0])
    and not stops.has(last)
    and not is_colour_code(@text)
}

table is_severity(text: [u8]) -> Bool {
  "TRACE" or "DEBUG" or "INFO" or "NOTICE" or "WARN" or "WARNING" or "ERR" or "ERROR" => true
  "CRIT" or "CRITICAL" or "ALERT" or "FATAL" or "PANIC" or "SEVERE" => true
  else => false
}

// These count in any case, so a severity that isn't in capitals is an outcome.
const outcomes = """
  trace debug info notice warn warning err error crit critical alert fatal panic severe
  ok success successful succeeded fail failed failure accepted rejected allowed denied refused
  started stopped finished completed aborted crashed killed timeout opened closed
  connected disconnected enabled disabled valid invalid not in out up down login logout
  """

// Most words of a log are looked up, so this spares them a copy in lower case.
const outcomes_by_first_byte: List<List<Text>> = List.filled_by(256, byte => {
  outcomes.words().filter(word => word[0] == u8(byte).lower_ascii()).map(word => copy word)
})

fn is_outcome(word: [u8]) -> Bool {
  outcomes_by_first_byte[word[0]].any(outcome => word.equals_no_case_ascii(outcome))
}
