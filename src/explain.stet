// The transcript's longer explanations.
import json
import system
import ./commit { Stamp, Value }
import ./copies { Copies }
import ./node { Node }
import ./replica { Version }
import ./routing { Decision, Placement, Status }
import ./script
import ./token { CommitId, CommitNumber, CopyIndex, Token }
import ./transaction { Expectation, Listing, Reading }

// Says what's wrong with each copy that was tried before the decision was reached.
pub fn passed_over(
  copies: Copies,
  statuses: [Status],
  needed: Token,
  placement: Placement,
  decision: Decision,
) -> List<Text> {
  var reasons = List<Text>()
  for index in order_tried(placement, statuses.size) {
    if decision == :serve(index) { break }
    name = copies.names[index]
    reasons.push(match statuses[index] {
      :down => "{name} is down"
      :up(applied) => "{name} is behind: it lacks {copies.ids_text(needed.beyond(applied))}"
    })
  }

  reasons
}

fn order_tried(placement: Placement, copy_count: Size) -> List<CopyIndex> {
  every_copy = List.filled_by(copy_count, index => CopyIndex(index))
  match placement {
    :anywhere => every_copy
    :prefer(first) => every_copy.sorted_by(index => index != first)
    :only(index) => [index]
  }
}

// `last_line` is the script's line for the last step that ran, if any did.
pub data LostTranscript { reason: system.FsError, last_line: Int? }

pub LostTranscript is Shown {
  fn text(self) -> LogLine {
    progress: LogLine = match @last_line {
      some(number) => "The last step that ran is at line {number}"
      none => "No step was run"
    }

    "the transcript can't be written: {@reason}. {progress}"
  }
}

pub fn commit_count(count: Size) -> Text { count.with_noun("commit", "commits") }

pub fn run_of_ids(copies: Copies, first: CommitId, last_number: CommitNumber) -> Text {
  if first.number == last_number { return copies.id_text(first) }
  "{copies.id_text(first)} to {copies.id_text(CommitId { ..first, number: last_number })}"
}

pub fn last_write(copies: Copies, key: Str, last: Stamp?) -> Text {
  stamp = last else return "{script.spell(key)} has never been written"
  "{script.spell(key)} was last written by {copies.id_text(stamp.id)}"
}

pub fn reading(copies: Copies, result: Reading) -> Text {
  key = script.spell(result.key)
  match result.found {
    :nothing => "{key} is not set"
    :stored(version) => record(copies, result.key, version)
    :own(written) => "{key} is {value(written)}, from this transaction"
  }
}

pub fn listing(copies: Copies, result: Listing) -> List<Text> {
  shown = result.shown()
  count = shown.size.with_noun("record", "records")
  ["found {count} under {script.spell(result.prefix)}"] + shown.map(one => reading(copies, one))
}

pub fn unmet(key: Str, expected: Expectation) -> Text {
  wanted = match expected {
    :text(text) => json.quote(text)
    :absent => "absent"
  }

  "{script.spell(key)} was expected to be {wanted}"
}

// Lists the records that a copy shows, and then the commits that it holds back.
pub fn contents(copies: Copies, up: Node) -> List<Text> {
  var lines =
    up.replica.records.keys().sorted().map(key => record(copies, key, up.replica.records[key]))
  for id in up.held.keys().sorted_by(id => (id.origin, id.number)) {
    lacks = copies.ids_text(up.replica.lacks_for(up.held[id]))
    lines.push("{copies.id_text(id)} is held back for {lacks}")
  }

  lines
}

fn record(copies: Copies, key: Str, version: Version) -> Text {
  "{script.spell(key)} is {value(version.value)}, from {copies.id_text(version.stamp.id)}"
}

fn value(written: Value) -> Text {
  match written {
    :text(text) => json.quote(text)
    :deleted => "deleted"
  }
}
