import system { FakeLog, FakeStdin, FakeStdout }

const feed: [u8] = embed "feed.xml"

// Returns the exit code and the output.
fn run(input: [u8]) -> (u8, Text) {
  var stdout = FakeStdout.new()
  code = with Console = edit stdout, Stdin = FakeStdin.new(input), Log = FakeLog.new() { main() }
  (code, stdout.out.utf8_lossy())
}

test "only the entries' own titles are printed" {
  expect run(feed) == (0, "Fish & chips at the café\nTides < 2 m this week\n")
}

test "a feed that's cut off is an error, and half a title isn't printed" {
  end = feed.find_bytes(" this week") else panic("the feed has this title")
  expect run(feed[..end]) == (1, "Fish & chips at the café\n")
}

test "an entry can embed a picture" {
  picture = "<img src='{"data:image/png;base64,".pad_end(200_000, 'A')}'/>"
  first = "<entry><title>One</title><content>{picture}</content></entry>"
  second = "<entry><title>Two</title></entry>"
  expect run("<feed xmlns='{atom}'>{first}{second}</feed>") == (0, "One\nTwo\n")
}
