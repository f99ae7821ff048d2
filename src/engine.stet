// Plays a script against a store, on a simulated clock, and prints the transcript.
import ./commit { Time }
import ./explain
import ./routing
import ./script { Line, Request }
import ./store { Store }
import ./token { Token }
import ./transaction { Outcome }

const time_digits = 6

unique type Engine { store: Store, now: Time }

pub fn play(take opened: Store, lines: [Line]) {
  var engine = Engine { now: opened.latest_time(), store: opened }
  for repair in engine.store.repairs {
    size = repair.torn_bytes.with_noun("byte", "bytes")
    engine.say("dropped an unfinished record of {size} from {repair.file}")
  }

  for line in lines {
    Console.print("> {line.source}")
    match line.step {
      :request(request) => engine.route(request)
    }
  }
}

fn Engine.say(self, text: Str) {
  time = "{@now}"
  Console.print("{time.pad_start(time_digits)}ms  {text}")
}

fn Engine.advance_to(edit self, time: Time) { @now = time }

fn Engine.route(edit self, request: Request) {
  // Each transaction takes a millisecond, so a write that's later in the script is the later write.
  @advance_to(@now + 1)

  session = request.transaction.session
  deadline = @now + request.patience
  @say("{session} has seen {@store.copies.token_text(@store.sessions.tokens.of(session))}")

  var is_waiting = false
  loop {
    token = @store.sessions.tokens.of(session)
    statuses = @store.statuses()
    decision = routing.decide(statuses, token, request.placement, @now, deadline)
    if not (is_waiting and decision is :wait) {
      for reason in explain.passed_over(
        @store.copies, statuses, token, request.placement, decision,
      ) {
        @say(reason)
      }
    }

    match decision {
      :serve(index) => {
        @say("{@store.copies.names[index]} has caught up with {session}, and serves it")
        outcome = @store.execute(request.transaction, index, @now)
        return @report(session, token, outcome)
      }
      :decline => return @say("{session} is declined, and nothing was read or written")
      :wait => {
        if not is_waiting { @say("{session} waits, until {deadline}ms at the latest") }
        is_waiting = true
        @advance_to(deadline)
      }
    }
  }
}

fn Engine.report(self, session: Str, before: Token, outcome: Outcome) {
  copies = @store.copies
  for reading in outcome.readings { @say(explain.reading(copies, reading)) }
  if outcome.commit is some(commit) {
    needs = copies.token_text(commit.needs)
    @say("committed as {copies.id_text(commit.stamp.id)}, which depends on {needs}")
  }

  if not before.covers(outcome.token) {
    @say("{session}'s token is now {copies.token_text(outcome.token)}")
  }
}
