// Plays a script against a store, on a simulated clock. It has none of the transcript's wording,
// which is all in transcript.stet.
import io
import ./commit { OutOfTime, Time, time_after }
import ./log_file { Damaged, InUse }
import ./network { Link, Network }
import ./routing { Choice, Placement }
import ./script { Line, Request, Step }
import ./store { ForeignToken, Store }
import ./token { CommitId, CopyIndex, Token }
import ./transaction { Transaction }
import ./transcript { Fate, LostTranscript, Transcript }

// `last_line` is the script's line for the latest step to begin.
unique type Engine { store: Store, network: Network, now: Time, last_line: Int? = none }

// Returns a message for each thing that went wrong. A full disk may take both the transcript and a
// log, and one mustn't hide the other.
pub fn play(take opened: Store, lines: [Line]) -> List<LogLine> {
  var engine = Engine { now: opened.latest_time(), store: opened, network: Network() }
  var problems = List<LogLine>()
  engine.take_steps(lines) catch e {
    problems.push("{e}")

    // What the step printed before it failed may have been lost too.
    if e is not LostTranscript(_) {
      transcript.flush(engine.last_line) catch lost { problems.push("{lost}") }
    }

    match e {
      // These leave no file half changed, so the run ends as if its script had.
      ForeignToken(_) | OutOfTime(_) | LostTranscript(_) => {}

      // A record may read back that isn't on the disk, so the next run has to copy the logs.
      io.Error(_) | Damaged(_) | InUse(_) => return problems
    }
  }

  engine.finish() catch e { problems.push("{e}") }
  problems
}

fn Engine.take_steps(edit self, lines: [Line]) {
  @begin()
  for line in lines {
    // This also means that if the run is killed, its transcript shows how far it got.
    transcript.flush(@last_line)

    @last_line = line.number
    transcript.step_begins(line)
    @take_step(line.step)
    @advance_to(@now)  // A link may have no delay.
  }

  transcript.flush(@last_line)
}

fn Engine.begin(edit self) {
  for line in @store.dropped_lines { @tell().line_dropped(line) }
  if @store.mended is some(losses) { @tell().store_mended(losses, @store.made) }

  // The last run may have failed, or ended with a copy down or cut off.
  for from in 0..@copy_count() {
    for to in 0..@copy_count() { @send_missing(from, to) }
  }
}

// Saves all that's on its way, as `settle` would, but prints nothing.
fn Engine.finish(take self) {
  while @network.take_next() is some(message) { _ = @store.deliver(message.id, message.to) }
  @store.close()
}

fn Engine.take_step(edit self, step: Step) {
  match step {
    :request(request) => @take_request(request)
    :merge(a, b) => @merge(a, b)
    :resume(session, token) => {
      @store.resume(session, token)
      @tell().token_is_now(session, @token_of(session))
    }
    :delay(link, delay) => @network.set_delay(link, delay)
    :cut(link) => @cut(link)
    :heal(link) => @heal(link)
    :kill(index) => @kill(index)
    :restart(index) => @restart(index)
    :wait(duration) => @advance_to(time_after(@now, duration))
    :settle => while @network.next_due() is some(due) { @advance_to(due) }
    :show => for index, slot in @store.slots { @tell().copy_shown(index, slot) }
  }
}

fn Engine.copy_count(self) -> Size { @store.copies.names.size }
fn Engine.token_of(self, session: Str) -> Token { @store.sessions.tokens.of(session) }
fn Engine.tell(self) -> Transcript { Transcript { copies: @store.copies, now: @now } }

// Lets time pass, and delivers each commit that falls due.
fn Engine.advance_to(edit self, time: Time) {
  claim every id: CommitId { @store.commit(id) == (old @store).commit(id) }
  claim identical(@store.sessions.tokens, old @store.sessions.tokens)

  while @network.take_due(time) is some(message) {
    @now = message.due
    arrival = @store.deliver(message.id, message.to)
    @tell().commit_arrived(message.id, message.to, arrival)
  }

  @now = time
}

// Sends a new commit from its origin to every other copy.
fn Engine.broadcast(edit self, id: CommitId) {
  var fates = List<(CopyIndex, Fate)>()
  for to in 0..@copy_count() {
    if to == id.origin { continue }
    link = Link(id.origin, to)
    if not @store.is_up(to) {
      fates.push((to, :down))
    } else if @network.is_cut(link) {
      fates.push((to, :cut_off))
    } else {
      @network.send(id, to, @now)
      fates.push((to, :due(@network.due(link, @now))))
    }
  }

  if not fates.is_empty() { @tell().commit_sent(id, fates) }
}

// Sends one copy the commits that another has made and that it hasn't applied, if it can.
fn Engine.send_missing(edit self, from: CopyIndex, to: CopyIndex) {
  if from == to or not @store.is_up(from) or @network.is_cut(Link(from, to)) { return }
  :up(receiver) = @store.slots[to] else return
  first = receiver.replica.next_id(from)
  last_number = @store.made.count(from)
  if first.number > last_number { return }

  for number in first.number..=last_number {
    @network.send(CommitId { origin: from, number }, to, @now)
  }

  @tell().commits_sent_again(first, last_number, to, @network.due(Link(from, to), @now))
}

fn Engine.reconnect(edit self, a: CopyIndex, b: CopyIndex) {
  @send_missing(a, b)
  @send_missing(b, a)
}

fn Engine.cut(edit self, link: Link) {
  if @network.is_cut(link) { return @tell().link_already_cut(link) }
  lost = @network.cut(link)
  @tell().link_cut(link, lost)
}

fn Engine.heal(edit self, link: Link) {
  if not @network.is_cut(link) { return @tell().link_not_cut(link) }
  @network.heal(link)
  @tell().link_healed(link)
  @reconnect(link.low, link.high)
}

fn Engine.kill(edit self, index: CopyIndex) {
  if not @store.is_up(index) { return @tell().copy_already_down(index) }
  in_transit = @network.disconnect(index)
  held = @store.kill(index)
  @tell().copy_killed(index, in_transit, held)
}

fn Engine.restart(edit self, index: CopyIndex) {
  if @store.is_up(index) { return @tell().copy_already_up(index) }
  applied = @store.restart(index)
  @tell().copy_restarted(index, applied)
  for other in 0..@copy_count() { @reconnect(other, index) }
}

fn Engine.merge(edit self, a: Str, b: Str) {
  @tell().merge_begins(a, @token_of(a), b, @token_of(b))
  @store.merge(a, b)
  @tell().tokens_merged(@token_of(a))
}

fn Engine.take_request(edit self, request: Request) {
  // Each transaction takes a millisecond, so a write that's later in the script is the later write.
  @advance_to(time_after(@now, 1))

  transaction = request.transaction
  seen = @token_of(transaction.session)
  @explain_needs(transaction, seen)
  match @find_copy(request, seen) {
    some(index) => @serve(transaction, seen, index)
    none => @tell().session_declined(transaction.session)
  }
}

// Says what a copy has to have caught up with.
fn Engine.explain_needs(self, transaction: Transaction, seen: Token) {
  @tell().session_has_seen(transaction.session, seen)
  for key in transaction.checked_keys() { @tell().last_write_found(key, @store.last_write(key)) }
}

// Returns the copy that serves a request, as soon as one can, or none if its patience runs out.
fn Engine.find_copy(edit self, request: Request, seen: Token) -> CopyIndex? {
  proved require seen.covers(@token_of(request.transaction.session))

  claim if succeeds and result is some(index) { @store.can_run(request.transaction, index) }

  // Nothing is committed or read while the session waits, so what it needs stays the same.
  Request { transaction, placement, patience } = request
  needed = seen.merged(@store.needed_for(transaction.checks))

  var choice = routing.decide(@store.statuses(), needed, placement, @now, @now + patience)
  @tell().copies_passed_over(choice.passed_over, @store.slots, needed)
  if choice.decision is :wait {
    deadline = time_after(@now, patience)
    @tell().session_waits(transaction.session, deadline)
    choice = @wait_for(needed, placement, deadline)
    @tell().copies_passed_over(choice.passed_over, @store.slots, needed)
  }

  if choice.decision is :serve(index) { index } else { none }
}

// Lets commits arrive until a copy that the session may use has `needed`, or until the deadline.
fn Engine.wait_for(edit self, needed: Token, placement: Placement, deadline: Time) -> Choice {
  claim every id: CommitId { @store.commit(id) == (old @store).commit(id) }
  claim identical(@store.sessions.tokens, old @store.sessions.tokens)
  claim if succeeds and result.decision is :serve(index) {
    index < @store.slots.size
      and @store.slots[index] is :up(up)
      and up.replica.applied.covers(needed)
  }

  loop {
    @advance_to(min(@network.next_due() else deadline, deadline))
    choice = routing.decide(@store.statuses(), needed, placement, @now, deadline)
    if choice.decision is not :wait { return choice }
  }
}

// `seen` is the session's token so far.
fn Engine.serve(edit self, transaction: Transaction, seen: Token, index: CopyIndex) {
  proved require @store.can_run(transaction, index)

  session = transaction.session
  @tell().session_served(session, index)

  outcome = @store.execute(transaction, index, @now)
  @tell().transaction_ran(session, outcome)
  if not seen.covers(outcome.token) { @tell().token_is_now(session, @token_of(session)) }
  if outcome.commit is some(commit) { @broadcast(commit.stamp.id) }
}
