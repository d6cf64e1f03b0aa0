import ./notation
import ./samples { Scrap, line_of }

fn found(lines: [Str], saved: [Str] = []) -> List<Text> {
  propose(lines.map(line => line.bytes), saved.map(text => notation.read(text)))
    .map(template => notation.write(template).utf8_lossy())
}

test "data becomes a typed slot, even in a line that's seen once" {
  expect found(["Jan  6 10:00:00 sshd[42]: key from 10.0.0.1 took 3ms\n"])
    == ["<month>  <int> <time> sshd[<int>]: key from <ip> took <quantity>"]
}

test "a slot's type covers all its values" {
  expect found(["load is 1", "load is 0.5"]) == ["load is <number>"]
  expect found(["read 1", "read /tmp"]) == ["read <value>"]
  expect found(["load is 1", "load is unknown"]) == ["load is <word>"]
}

test "words that vary become slots" {
  expect found(["ann has arrived from paris", "bob has arrived from rome"])
    == ["<word> has arrived from <word>"]
}

test "different messages behind one header stay apart" {
  expect found(["web app[1]: cache warmed", "web app[2]: disk full", "web app[3]: cache warmed"])
    == ["web app[<int>]: cache warmed", "web app[<int>]: disk full"]
}

test "a change of outcome is another message" {
  expect found(["the nightly backup finished", "the nightly backup failed"]).size == 2
}

test "a template that's half slots needs more evidence" {
  expect found(["hello ann", "hello bob", "hello cy"]).size == 3
  expect found(["hello ann", "hello bob", "hello cy", "hello di"]) == ["hello <word>"]
  expect found(["ann", "bob", "cy", "di"]).size == 4
}

test "the position that varies most is the slot" {
  lines = ["ann", "bob", "cy"].flat_map(
    name => List.filled_by(2, i => "user {name} {["came", "left"][i]}")
  )
  expect found(lines.map(line => line[..])) == ["user <word> came", "user <word> left"]
}

test "a host's name becomes a slot, though it varies less than the message" {
  var lines = List<Text>()
  for host in ["east", "west"] {
    for message in ["cache warmed", "disk full", "queue drained"] {
      lines.push("{host}: {message}")
    }
  }

  expect found(lines.map(line => line[..]))
    == ["<word>: cache warmed", "<word>: disk full", "<word>: queue drained"]
}

test "saved templates show what varies, and aren't proposed again" {
  expect found(["user bob left"], saved: ["user ann left", "all done"]) == ["user <word> left"]
  expect found(["took 1.5"], saved: ["took <int>"]) == ["took <number>"]
}

test "every line fits a proposal" (scraps: List<List<Scrap>>, saved_scraps: List<List<Scrap>>) {
  lines = scraps.map(line => line_of(line))
  earlier = saved_scraps.map(line => line_of(line))
  proposals = propose(lines.map(line => line[..]), propose(earlier.map(line => line[..]), []))
  for line in lines {
    expect proposals.any(template => template.fits(tokens.split(line)))
  }
}
