// What tests of several kinds share. The scenes' own helpers are in scenes.tests.

// The moment that comes `time` after a test's start, for code that's told the time.
pub fn at(time: Duration) -> MonotonicTime { MonotonicTime.distant_past() + 1h + time }

// Returns each of a report's numbers, by names such as "buy finished" and "cart cutoff".
pub fn counts_in(report: Str) -> Map<Text, Int> {
  var counts = Map<Text, Int>()
  for line in report.lines() {
    words = line.words().list()
    for word in words {
      if word.cut('=') is (field, some(value)) {
        counts["{words[1]} {field}"] = value.to_int() else panic("a field is a number")
      }
    }
  }

  counts
}
