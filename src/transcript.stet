// Every word of the transcript. The engine decides what happens, and tells this module, which has a
// method for each thing that can, and is the only one that prints.
import json
import system
import ./commit { Stamp, Time, Value }
import ./copies { Copies }
import ./mending { Loss }
import ./network { Link }
import ./node { Arrival }
import ./replica { Version }
import ./script { Line }
import ./store { DroppedLine, Slot }
import ./token { CommitId, CommitNumber, CopyIndex, Token }
import ./transaction { Expectation, Listing, Outcome, Reading }

const time_digits = 6

// Prints what happens at one moment.
pub data Transcript { copies: read Copies, now: Time }

// What became of a new commit on its way to one of the other copies.
pub type Fate = down | cut_off | due(Time)

// `last_line` is the script's line for the last step that ran, if any did.
pub data LostTranscript { reason: system.FsError, last_line: Int? }

pub LostTranscript is Shown {
  fn text(self) -> LogLine {
    progress: LogLine = match @last_line {
      some(number) => "The last step that ran is at line {number}"
      none => "No step was run"
    }

    "the transcript can't be written: {@reason}. {progress}"
  }
}

// Writes all that has been printed, and fails if any of it was lost.
pub fn flush(last_line: Int?) {
  if Stdout.flush() is :failed(reason) { fail LostTranscript { reason, last_line } }
}

pub fn step_begins(line: Line) { Console.print("> {line.source}") }

fn Transcript.say(self, text: Str) {
  time = "{@now}"
  Console.print("{time.pad_start(time_digits)}ms  {text}")
}

// Opening the store

pub fn Transcript.line_dropped(self, line: DroppedLine) {
  size = line.torn_bytes.with_noun("byte", "bytes")
  @say("dropped an unfinished record of {size} from {line.file}")
}

pub fn Transcript.store_mended(self, losses: [Loss], made: Token) {
  for loss in losses {
    ids = @run_of_ids(loss.first, loss.last_number)
    @say("{@name(loss.first.origin)} has lost {ids}, which it gets back")
  }

  @say("every copy is brought up to date, and has {@copies.token_text(made)}")
}

// Choosing a copy for a session

pub fn Transcript.session_has_seen(self, session: Str, token: Token) {
  @say("{session} has seen {@copies.token_text(token)}")
}

pub fn Transcript.last_write_found(self, key: Str, last: Stamp?) {
  stamp = last else return @say("{script.spell(key)} has never been written")
  @say("{script.spell(key)} was last written by {@copies.id_text(stamp.id)}")
}

// Says why each of these copies won't do for a session that needs `needed`.
pub fn Transcript.copies_passed_over(self, indexes: [CopyIndex], slots: [Slot], needed: Token) {
  for index in indexes {
    match slots[index] {
      :down(_) => @say("{@name(index)} is down")
      :up(up) => {
        lacks = @copies.ids_text(needed.beyond(up.replica.applied))
        @say("{@name(index)} is behind: it lacks {lacks}")
      }
    }
  }
}

pub fn Transcript.session_waits(self, session: Str, deadline: Time) {
  @say("{session} waits, until {deadline}ms at the latest")
}

pub fn Transcript.session_declined(self, session: Str) {
  @say("{session} is declined, and nothing was read or written")
}

pub fn Transcript.session_served(self, session: Str, index: CopyIndex) {
  @say("{@name(index)} has caught up with {session}, and serves it")
}

// Transactions and tokens

pub fn Transcript.transaction_ran(self, session: Str, outcome: Outcome) {
  for check in outcome.checked {
    @say_reading(check.reading)
    if check.unmet is some(expected) {
      @say("{script.spell(check.reading.key)} was expected to be {expectation_text(expected)}")
    }
  }

  for answer in outcome.answers {
    match answer {
      :get(reading) => @say_reading(reading)
      :list(listing) => @say_listing(listing)
    }
  }

  if outcome.is_refused() { @say("{session} is refused, and nothing was written") }
  if outcome.commit is some(commit) {
    needs = @copies.token_text(commit.needs)
    @say("committed as {@copies.id_text(commit.stamp.id)}, which depends on {needs}")
  }
}

fn Transcript.say_reading(self, reading: Reading) {
  match reading.found {
    :nothing => @say("{script.spell(reading.key)} is not set")
    :stored(version) => @say(@record_text(reading.key, version))
    :own(value) => @say("{script.spell(reading.key)} is {value_text(value)}, from this transaction")
  }
}

fn Transcript.say_listing(self, listing: Listing) {
  shown = listing.shown()
  count = shown.size.with_noun("record", "records")
  @say("found {count} under {script.spell(listing.prefix)}")
  for reading in shown { @say_reading(reading) }
}

pub fn Transcript.token_is_now(self, session: Str, token: Token) {
  @say("{session}'s token is now {@copies.token_text(token)}")
}

pub fn Transcript.merge_begins(self, a: Str, a_token: Token, b: Str, b_token: Token) {
  (a_seen, b_seen) = (@copies.token_text(a_token), @copies.token_text(b_token))
  @say("{a} has seen {a_seen}, and {b} has seen {b_seen}")
}

pub fn Transcript.tokens_merged(self, token: Token) {
  @say("both tokens are now {@copies.token_text(token)}")
}

// Commits between copies

pub fn Transcript.commit_sent(self, id: CommitId, fates: [(CopyIndex, Fate)]) {
  parts = fates.map(((to, fate)) => match fate {
    :down => "{@name(to)} is down"
    :cut_off => "{@name(to)} is cut off"
    :due(time) => "{@name(to)} gets it at {time}ms"
  })

  @say("{@copies.id_text(id)} is sent out: {parts.join(", ")}")
}

pub fn Transcript.commits_sent_again(
  self,
  first: CommitId,
  last_number: CommitNumber,
  to: CopyIndex,
  due: Time,
) {
  ids = @run_of_ids(first, last_number)
  @say("{@name(to)} lacks {ids}, which {@name(first.origin)} sends again, due at {due}ms")
}

pub fn Transcript.commit_arrived(self, arrived: CommitId, to: CopyIndex, arrival: Arrival) {
  (receiver, id) = (@name(to), @copies.id_text(arrived))
  match arrival {
    :repeat => @say("{receiver} ignores {id}, which it already has")
    :held(lacks) => @say("{receiver} holds back {id}: it lacks {@copies.ids_text(lacks)}")
    :applied(released) => {
      @say("{receiver} applies {id}")
      for next in released {
        @say("{receiver} applies {@copies.id_text(next)}, which it held back")
      }
    }
  }
}

// Links and copies

pub fn Transcript.link_cut(self, link: Link, lost: Size) {
  @say("{@link_name(link)} is cut, which loses {commit_count(lost)} in transit")
}

pub fn Transcript.link_already_cut(self, link: Link) { @say("{@link_name(link)} is already cut") }
pub fn Transcript.link_healed(self, link: Link) { @say("{@link_name(link)} works again") }
pub fn Transcript.link_not_cut(self, link: Link) { @say("{@link_name(link)} isn't cut") }

pub fn Transcript.copy_killed(self, index: CopyIndex, in_transit: Size, held: Size) {
  lost = commit_count(in_transit)
  @say("{@name(index)} is killed, which loses {lost} in transit and {held} that it held back")
}

pub fn Transcript.copy_restarted(self, index: CopyIndex, applied: Token) {
  @say("{@name(index)} restarts from its log, which has {@copies.token_text(applied)}")
}

pub fn Transcript.copy_already_down(self, index: CopyIndex) {
  @say("{@name(index)} is already down")
}

pub fn Transcript.copy_already_up(self, index: CopyIndex) { @say("{@name(index)} is already up") }

// Lists the records that a copy shows, and then the commits that it holds back.
pub fn Transcript.copy_shown(self, index: CopyIndex, slot: Slot) {
  :up(up) = slot else return @say("{@name(index)} is down")
  @say("{@name(index)} has {@copies.token_text(up.replica.applied)}")
  for key in up.replica.records.keys().sorted() {
    @say("  {@record_text(key, up.replica.records[key])}")
  }

  for id in up.held.keys().sorted_by(id => (id.origin, id.number)) {
    lacks = @copies.ids_text(up.replica.lacks_for(up.held[id]))
    @say("  {@copies.id_text(id)} is held back for {lacks}")
  }
}

// Parts of lines

fn Transcript.name(self, index: CopyIndex) -> Str { @copies.names[index] }

fn Transcript.link_name(self, link: Link) -> Text {
  "the link between {@name(link.low)} and {@name(link.high)}"
}

fn Transcript.run_of_ids(self, first: CommitId, last_number: CommitNumber) -> Text {
  if first.number == last_number { return @copies.id_text(first) }
  "{@copies.id_text(first)} to {@copies.id_text(CommitId { ..first, number: last_number })}"
}

fn Transcript.record_text(self, key: Str, version: Version) -> Text {
  "{script.spell(key)} is {value_text(version.value)}, from {@copies.id_text(version.stamp.id)}"
}

fn commit_count(count: Size) -> Text { count.with_noun("commit", "commits") }

fn value_text(value: Value) -> Text {
  match value {
    :text(text) => json.quote(text)
    :deleted => "deleted"
  }
}

fn expectation_text(expected: Expectation) -> Text {
  match expected {
    :text(text) => json.quote(text)
    :absent => "absent"
  }
}
