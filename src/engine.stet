// Plays a script against a store, on a simulated clock, and prints the transcript.
import io
import ./commit { OutOfTime, Time, time_after }
import ./explain { LostTranscript }
import ./log_file { Damaged, InUse }
import ./mending { Loss }
import ./network { Link, Message, Network }
import ./routing
import ./script { Line, Request, Step }
import ./store { ForeignToken, Store }
import ./token { CommitId, CopyIndex, Token }
import ./transaction { Outcome }

const time_digits = 6

// `last_line` is the script's line for the latest step to begin.
unique type Engine { store: Store, network: Network, now: Time, last_line: Int? = none }

// Returns a message for each thing that went wrong. A full disk may take both the transcript and a
// log, and one mustn't hide the other.
pub fn play(take opened: Store, lines: [Line]) -> List<LogLine> {
  var engine = Engine { now: opened.latest_time(), store: opened, network: Network() }
  var problems = List<LogLine>()
  engine.take_steps(lines) catch e {
    problems.push("{e}")

    // What the step printed before it failed may have been lost too.
    if e is not LostTranscript(_) {
      engine.check_transcript() catch lost { problems.push("{lost}") }
    }

    match e {
      // These leave no file half changed, so the run ends as if its script had.
      ForeignToken(_) | OutOfTime(_) | LostTranscript(_) => {}

      // A record may read back that isn't on the disk, so the next run has to copy the logs.
      io.Error(_) | Damaged(_) | InUse(_) => return problems
    }
  }

  engine.finish() catch e { problems.push("{e}") }
  problems
}

fn Engine.take_steps(edit self, lines: [Line]) {
  @begin()
  for line in lines {
    // This also means that if the run is killed, its transcript shows how far it got.
    @check_transcript()

    @last_line = line.number
    Console.print("> {line.source}")
    @take_step(line.step)
    @advance_to(@now)  // A link may have no delay.
  }

  @check_transcript()
}

// Writes all that has been printed, and fails if any of it was lost.
fn Engine.check_transcript(self) {
  if Stdout.flush() is :failed(reason) { fail LostTranscript { reason, last_line: @last_line } }
}

fn Engine.begin(edit self) {
  for line in @store.dropped_lines {
    size = line.torn_bytes.with_noun("byte", "bytes")
    @say("dropped an unfinished record of {size} from {line.file}")
  }

  if @store.mended is some(losses) { @report_mending(losses) }

  // The last run may have failed, or ended with a copy down or cut off.
  for from in 0..@copy_count() {
    for to in 0..@copy_count() { @send_missing(from, to) }
  }
}

// Saves all that's on its way, as `settle` would, but prints nothing.
fn Engine.finish(take self) {
  while @network.take_next() is some(message) { _ = @store.deliver(message.id, message.to) }
  @store.close()
}

fn Engine.report_mending(self, losses: [Loss]) {
  copies = @store.copies
  for loss in losses {
    ids = explain.run_of_ids(copies, loss.first, loss.last_number)
    @say("{@name(loss.first.origin)} has lost {ids}, which it gets back")
  }

  @say("every copy is brought up to date, and has {copies.token_text(@store.made)}")
}

fn Engine.take_step(edit self, step: Step) {
  match step {
    :request(request) => @route(request)
    :merge(a, b) => @merge(a, b)
    :resume(session, token) => {
      @store.resume(session, token)
      @say("{session}'s token is now {@token_text(session)}")
    }
    :delay(link, delay) => @network.set_delay(link, delay)
    :cut(link) => @cut(link)
    :heal(link) => @heal(link)
    :kill(index) => @kill(index)
    :restart(index) => @restart(index)
    :wait(duration) => @advance_to(time_after(@now, duration))
    :settle => while @network.next_due() is some(due) { @advance_to(due) }
    :show => @show()
  }
}

fn Engine.copy_count(self) -> Size { @store.copies.names.size }
fn Engine.name(self, index: CopyIndex) -> Str { @store.copies.names[index] }

fn Engine.token_text(self, session: Str) -> Text {
  @store.copies.token_text(@store.sessions.tokens.of(session))
}

fn Engine.say(self, text: Str) {
  time = "{@now}"
  Console.print("{time.pad_start(time_digits)}ms  {text}")
}

// Lets time pass, and delivers each commit that falls due.
fn Engine.advance_to(edit self, time: Time) {
  claim every id: CommitId { @store.commit(id) == (old @store).commit(id) }

  while @network.take_due(time) is some(message) {
    @now = message.due
    @deliver(message)
  }

  @now = time
}

fn Engine.deliver(edit self, message: Message) {
  arrival = @store.deliver(message.id, message.to)
  copies = @store.copies
  (receiver, id) = (@name(message.to), copies.id_text(message.id))
  match arrival {
    :repeat => @say("{receiver} ignores {id}, which it already has")
    :held(lacks) => @say("{receiver} holds back {id}: it lacks {copies.ids_text(lacks)}")
    :applied(released) => {
      @say("{receiver} applies {id}")
      for next in released {
        @say("{receiver} applies {copies.id_text(next)}, which it held back")
      }
    }
  }
}

// Sends a new commit from its origin to every other copy.
fn Engine.broadcast(edit self, id: CommitId) {
  var fates = List<Text>()
  for to in 0..@copy_count() {
    if to == id.origin { continue }
    link = Link(id.origin, to)
    if not @store.is_up(to) {
      fates.push("{@name(to)} is down")
    } else if @network.is_cut(link) {
      fates.push("{@name(to)} is cut off")
    } else {
      @network.send(id, to, @now)
      fates.push("{@name(to)} gets it at {@network.due(link, @now)}ms")
    }
  }

  if not fates.is_empty() {
    @say("{@store.copies.id_text(id)} is sent out: {fates.join(", ")}")
  }
}

// Sends one copy the commits that another has made and that it hasn't applied, if it can.
fn Engine.send_missing(edit self, from: CopyIndex, to: CopyIndex) {
  if from == to or not @store.is_up(from) or @network.is_cut(Link(from, to)) { return }
  :up(receiver) = @store.slots[to] else return
  first = receiver.replica.next_id(from)
  last_number = @store.made.count(from)
  if first.number > last_number { return }

  for number in first.number..=last_number {
    @network.send(CommitId { origin: from, number }, to, @now)
  }

  ids = explain.run_of_ids(@store.copies, first, last_number)
  @say(
    "{@name(to)} lacks {ids}, which {@name(from)} sends again, due at {@network.due(Link(from, to), @now)}ms"
  )
}

fn Engine.reconnect(edit self, a: CopyIndex, b: CopyIndex) {
  @send_missing(a, b)
  @send_missing(b, a)
}

fn Engine.link_name(self, link: Link) -> Text {
  "the link between {@name(link.low)} and {@name(link.high)}"
}

fn Engine.cut(edit self, link: Link) {
  if @network.is_cut(link) { return @say("{@link_name(link)} is already cut") }
  lost = @network.cut(link)
  @say("{@link_name(link)} is cut, which loses {explain.commit_count(lost)} in transit")
}

fn Engine.heal(edit self, link: Link) {
  if not @network.is_cut(link) { return @say("{@link_name(link)} isn't cut") }
  @network.heal(link)
  @say("{@link_name(link)} works again")
  @reconnect(link.low, link.high)
}

fn Engine.kill(edit self, index: CopyIndex) {
  if not @store.is_up(index) { return @say("{@name(index)} is already down") }
  lost = explain.commit_count(@network.disconnect(index))
  held = @store.kill(index)
  @say("{@name(index)} is killed, which loses {lost} in transit and {held} that it held back")
}

fn Engine.restart(edit self, index: CopyIndex) {
  if @store.is_up(index) { return @say("{@name(index)} is already up") }
  applied = @store.restart(index)
  @say("{@name(index)} restarts from its log, which has {@store.copies.token_text(applied)}")
  for other in 0..@copy_count() { @reconnect(other, index) }
}

fn Engine.merge(edit self, a: Str, b: Str) {
  @say("{a} has seen {@token_text(a)}, and {b} has seen {@token_text(b)}")
  @store.merge(a, b)
  @say("both tokens are now {@token_text(a)}")
}

fn Engine.show(self) {
  copies = @store.copies
  for index, slot in @store.slots {
    if slot is :up(up) {
      @say("{@name(index)} has {copies.token_text(up.replica.applied)}")
      for line in explain.contents(copies, up) { @say("  {line}") }
    } else {
      @say("{@name(index)} is down")
    }
  }
}

fn Engine.route(edit self, request: Request) {
  // Each transaction takes a millisecond, so a write that's later in the script is the later write.
  start = time_after(@now, 1)
  @advance_to(start)

  session = request.transaction.session
  @say("{session} has seen {@token_text(session)}")

  for key in request.transaction.checked_keys() {
    @say(explain.last_write(@store.copies, key, @store.last_write(key)))
  }

  // Nothing is committed while the session waits, so these stay the last writes.
  last_writes = @store.needed_for(request.transaction.checks)
  var is_waiting = false
  loop {
    invariant @store.has_last_writes(last_writes, request.transaction.checks)

    token = @store.sessions.tokens.of(session)
    needed = token.merged(last_writes)
    statuses = @store.statuses()
    decision = routing.decide(statuses, needed, request.placement, @now, start + request.patience)
    if not (is_waiting and decision is :wait) {
      for reason in explain.passed_over(
        @store.copies, statuses, needed, request.placement, decision,
      ) {
        @say(reason)
      }
    }

    match decision {
      :serve(index) => {
        @say("{@name(index)} has caught up with {session}, and serves it")
        outcome = @store.execute(request.transaction, index, @now)
        @report(session, token, outcome)
        if outcome.commit is some(commit) { @broadcast(commit.stamp.id) }
        return
      }
      :decline => return @say("{session} is declined, and nothing was read or written")
      :wait => {
        deadline = time_after(start, request.patience)
        if not is_waiting { @say("{session} waits, until {deadline}ms at the latest") }
        is_waiting = true
        @advance_to(min(@network.next_due() else deadline, deadline))
      }
    }
  }
}

fn Engine.report(self, session: Str, before: Token, outcome: Outcome) {
  copies = @store.copies
  for reading in outcome.checked {
    @say(explain.reading(copies, reading))
    if reading.unmet is some(expected) { @say(explain.unmet(reading.key, expected)) }
  }

  for answer in outcome.answers {
    match answer {
      :get(reading) => @say(explain.reading(copies, reading))
      :list(listing) => for line in explain.listing(copies, listing) { @say(line) }
    }
  }

  if outcome.is_refused() { @say("{session} is refused, and nothing was written") }
  if outcome.commit is some(commit) {
    needs = copies.token_text(commit.needs)
    @say("committed as {copies.id_text(commit.stamp.id)}, which depends on {needs}")
  }

  if not before.covers(outcome.token) { @say("{session}'s token is now {@token_text(session)}") }
}
