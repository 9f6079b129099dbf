// The rule that lets a cut in a list or in records be seen. If their total is stated, they have to
// have just that many ballots, and end with a line feed. A cut inside the last line could change a
// ballot and keep the total.

// Notices whether a file's last line lacks its line feed.
pub type FeedWatch { pub readonly is_missing: Bool = false }

pub fn FeedWatch.new() -> FeedWatch { FeedWatch {} }

// Only the file's last line may lack its line feed, so the lines can be seen in any order.
pub fn FeedWatch.see(edit self, lines: [u8]) {
  if lines.size > 0 and lines.last() != '\n' { @is_missing = true }
}

pub fn FeedWatch.join(edit self, other: FeedWatch) {
  if other.is_missing { @is_missing = true }
}

// What was read, and whether a last line lacked its line feed.
pub type Source = list(is_unfinished: Bool) | records(unfinished: LastLine?)

pub data LastLine { file: Text, number: Int }

pub data NotAsStated { total: Int, cast: Int, source: Source }

pub fn check(stated: Int?, cast: Int, take source: Source) {
  total = stated else return
  if cast != total or source is :list(true) | :records(some(_)) {
    fail NotAsStated { total, cast, source }
  }
}

NotAsStated is Shown {
  fn text(self) -> LogLine {
    cut: LogLine = "doesn't end with a line feed, so it may have been cut short"
    match @source {
      :list(is_unfinished) => {
        numbers: LogLine = "the list's total is {@total}, but its ballots add up to {@cast}"
        if not is_unfinished { return numbers }
        if @cast == @total { "the list {cut}" } else { "{numbers}, and it {cut}" }
      }
      :records(unfinished) => {
        numbers: LogLine = "--ballots is {@total}, but the records' ballots add up to {@cast}"
        last = unfinished else return numbers
        notice: LogLine = "{last.file}: line {last.number}: the file {cut}"
        if @cast == @total { notice } else { "{notice}, and {numbers}" }
      }
    }
  }
}
