// Returns the kind of a slot that has held these words.
fn kind_for(words: Str) -> Kind? {
  var kinds = Kinds { bits: u32.max_value() }
  for word in words.words() { kinds = kinds.shared_with(Kinds.accepting(word)) }
  kinds.narrowest()
}

test "a slot gets the narrowest kind that accepts all its values" {
  expect kind_for("0 -12 +0100 123456789012345678901234567890") == :int
  expect kind_for("12 0.5 -3.25") == :number
  expect kind_for("12ms 1.5s 80% 3GiB") == :quantity
  expect kind_for("0x1F deadbeef 12345678") == :hex
  expect kind_for("123e4567-e89b-12d3-a456-426614174000") == :uuid
  expect kind_for("10.0.0.1 10.0.0.1:443 fe80::1") == :ip
  expect kind_for("2027-01-06 2027/01/06 06/01/2027") == :date
  expect kind_for("10:30:00 10:30:00.125 10:30:00+01:00") == :time
  expect kind_for("2027-01-06T10:30:00Z 2027-01-06T10:30:00.5-05:00") == :timestamp
  expect kind_for("Jan December") == :month
  expect kind_for("Mon Sunday") == :weekday
  expect kind_for("https://example.com/a") == :url
  expect kind_for(`/ /var/log ./a C:\logs`) == :path
  expect kind_for("ann@example.com") == :email
  expect kind_for("blk_42 12 /tmp 1.2.3") == :value
  expect kind_for("ann 12") == :word
}

test "a near miss gets a wider kind" {
  expect kind_for(each("1.2.3.999", "2027-1-6", "10:30", "0x", "12ab", "10:30:00x")) == :value
  expect kind_for(each("face", "may", "and/or", "@ann", "-", "größe")) == :word
}

test "no slot accepts a mark or a status word" {
  expect Kinds.accepting(each("", "=", "...", "ERROR", "Failed", "ok")).narrowest() is none
}

test "a wider slot accepts whatever a narrower one does" (text: List<u8>) {
  kinds = Kinds.accepting(text)
  expect kinds.has(:word) == (kinds.narrowest() is not none)
  for kind in Kind.all.filter(kind => kinds.has(kind)) {
    expect kinds.shared_with(Kinds.covering(kind)) == Kinds.covering(kind)
  }
}
