// Checks transcripts against the rules in NOTES.md. It has no tokens or clocks, and calls none of
// the program's code: it keeps plain sets of commits, and a later write is one later in the script.
import random

const session_names: List<Text> = ["phone", "watch", "billing"]
const keys: List<Text> = ["bill", "plan", "roaming"]

// `writes` has each value as a transcript spells it.
data Made { id: Text, origin: Text, causes: Set<Text>, writes: Map<Text, Text> }

// The transaction that's running, and then the copy that serves it.
data Running { session: Text, allowed: List<Text>, operations: List<Text>, server: Text? = none }

// `refused` is the commit that was never made, if the last run had to stop for one in a token.
pub type Model {
  copy_names: List<Text>,
  applied: Map<Text, Set<Text>>,
  made: List<Made> = [],
  seen: Map<Text, Set<Text>> = Map.of(session_names, name => (name, Set<Text>())),
  down: Set<Text> = Set(),
  running: Running? = none,
  expected_readings: Deque<Text> = Deque(),
  pub readonly refused: Text? = none,
}

pub fn Model.new(copy_names: [Text]) -> Model {
  Model { copy_names, applied: Map.of(copy_names, name => (name, Set<Text>())) }
}

pub fn Model.check_run(edit self, transcript: Str) {
  @down.clear()
  @refused = none
  for line in transcript.lines() {
    expect @refused is none
    if line.strip_prefix("> ") is some(step) {
      @begin(step)
    } else {
      (_, event) = line.cut_text("ms  ")
      @observe((event else panic("each event has a time")).trim())
    }
  }

  expect @expected_readings.is_empty() and @running is none
}

pub fn Model.has_converged(self) -> Bool { @applied.all((_, ids) => ids.size == @made.size) }

fn Model.begin(edit self, step: Str) {
  expect @expected_readings.is_empty() and @running is none

  if step.words().list() is ["resume", session, token] { return @resume(session, token) }

  (head, body) = step.cut(':')
  words = head.words().list()
  if body is some(operations) {
    allowed: List<Text> = if words is [_, "only", name, ..] { [name] } else { @copy_names }
    @running = Running {
      session: words[0],
      allowed,
      operations: operations.split(';').map(part => Text(part.trim())),
    }

    return
  }

  match words {
    ["kill", name] => @down.add(name)
    ["restart", name] => @down.swap_remove(name)
    ["merge", a, b] => {
      both = @seen[a].union(@seen[b])
      @seen[a] = both
      @seen[b] = both
    }
    ["show"] => for name in @copy_names {
      if @down.has(name) { continue }
      for key in keys {
        if @latest(key, @applied[name]) is some(order) {
          @expected_readings.push_back(@reading(key, order))
        }
      }
    }
    else => {}
  }
}

fn Model.made_at(self, origin: Str) -> List<Made> { @made.filter(made => made.origin == origin) }

// In a token, east:2 stands for the first two commits that were made at east.
fn Model.resume(edit self, session: Str, token: Str) {
  var given = List<Made>()
  for id in token.split(',') {
    (origin, _) = id.cut(':')
    history = @made_at(origin)
    last = history.find_where(made => made.id == id) else {
      @refused = id
      return
    }

    given.extend(history[..last + 1])
  }

  for made in given {
    @seen[session].add(made.id)
    @seen[session].add_all(made.causes)
  }
}

fn Model.observe(edit self, event: Str) {
  match event.words().list() {
    [name, "applies", id, ..] => @apply(name, id.trim_suffix(","))
    [name, "has", "caught", ..] => @serve(name)
    ["committed", "as", id, ..] => @commit(id.trim_suffix(","))
    [_, "waits,", ..] => @expect_no_copy_will_do()
    [_, "is", "declined,", ..] => {
      @expect_no_copy_will_do()
      @running = none
    }
    [key, "is", ..] if keys.any(known => known == key) => {
      expect @expected_readings.pop_front() == event
    }
    else => {}
  }
}

// Returns the position in `made` of the last of these commits to write the key.
fn Model.latest(self, key: Str, ids: Set<Text>) -> Size? {
  @made.find_last_where(made => ids.has(made.id) and made.writes.has(key))
}

fn Model.reading(self, key: Str, order: Size) -> Text {
  "{key} is {@made[order].writes[key]}, from {@made[order].id}"
}

fn Model.apply(edit self, name: Str, id: Str) {
  made = @made.first_where(each => each.id == id) else panic("{id} was never committed")
  expect not @down.has(name) and not @applied[name].has(id)
  expect @applied[name].has_all(made.causes)
  @applied[name].add(id)
}

fn Model.expect_no_copy_will_do(self) {
  running = @running else panic("no transaction is running")
  for name in running.allowed {
    expect @down.has(name) or not @applied[name].has_all(@seen[running.session])
  }
}

fn writes_of(operations: [Text]) -> Map<Text, Text> {
  var writes = Map<Text, Text>()
  for operation in operations {
    words = operation.words().list()
    if words is ["set", key, value] { writes[key] = "\"{value}\"" }
    if words is ["delete", key] { writes[key] = "deleted" }
  }

  writes
}

fn Model.serve(edit self, name: Str) {
  running = @running.take() else panic("no transaction is running")
  expect running.allowed.any(allowed => allowed == name) and not @down.has(name)
  expect @applied[name].has_all(@seen[running.session])

  for index, operation in running.operations {
    key = operation.strip_prefix("get ") else continue
    shown = @latest(key, @applied[name])

    // The old plan is never shown.
    if @latest(key, @seen[running.session]) is some(known) {
      expect shown is some(order) and order >= known
    }

    if writes_of(running.operations[..index]).get(key) is some(own) {
      @expected_readings.push_back("{key} is {own}, from this transaction")
    } else if shown is some(order) {
      @expected_readings.push_back(@reading(key, order))
      @seen[running.session].add(@made[order].id)
      @seen[running.session].add_all(@made[order].causes)
    } else {
      @expected_readings.push_back("{key} is not set")
    }
  }

  // One that writes isn't finished until it commits.
  if not writes_of(running.operations).is_empty() { @running = Running { ..running, server: name } }
}

fn Model.commit(edit self, id: Str) {
  running = @running.take() else panic("no transaction is running")
  origin = running.server else panic("no copy is serving")
  expect id == "{origin}:{@made_at(origin).size + 1}"
  @made.push(Made {
    id,
    origin,
    causes: @seen[running.session],
    writes: writes_of(running.operations),
  })

  @seen[running.session].add(id)
  @apply(origin, id)
}

// Returns a script with few names in it, so that its steps often collide.
pub fn Model.random_script(self, edit rng: random.Rng, step_count: Int) -> Text {
  // The script can't know where its writes will be served, so this only guesses each copy's count.
  var script = "", counts = Map.of(@copy_names, name => (name, Int(@made_at(name).size)))
  for _ in 0..step_count {
    var names = copy @copy_names
    rng.shuffle(edit names)
    time = pick(edit rng, ["0ms", "3ms", "40ms", "300ms"])
    token = random_token(edit rng, counts)
    script.add(match rng.below(22) {
      0..=4 if names.size == 1 => "settle"
      0 | 1 => "delay {names[0]} {names[1]} {time}"
      2 => "cut {names[0]} {names[1]}"
      3 | 4 => "heal {names[0]} {names[1]}"
      5 => "kill {names[0]}"
      6 | 7 => "restart {names[0]}"
      8 => "wait {time}"
      9 => "show"
      10 => "merge {pick(edit rng, session_names)} {pick(edit rng, session_names)}"
      11 | 12 if token is some(ids) => "resume {pick(edit rng, session_names)} {ids}"
      else => {
        transaction = random_transaction(edit rng, names[0], time)
        if transaction.contains("only") and transaction.contains("set") { counts[names[0]] += 1 }
        transaction
      }
    })

    script.add("\n")
  }

  script
}

// Returns recent commits of some of the copies, in the order that a transcript would print them.
fn random_token(edit rng: random.Rng, counts: Map<Text, Int>) -> Text? {
  var ids = List<Text>()
  for name, count in counts {
    number = count - rng.below(2)
    if number >= 1 and rng.below(3) > 0 { ids.push("{name}:{number}") }
  }

  if ids.is_empty() { none } else { ids.join(",") }
}

fn random_transaction(edit rng: random.Rng, copy_name: Str, patience: Str) -> Text {
  var operations = List<Text>()
  for _ in 0..=rng.below(3) {
    key = pick(edit rng, keys)
    operations.push(match rng.below(6) {
      0 => "delete {key}"
      1 | 2 => "set {key} {rng.below(1000)}"
      else => "get {key}"
    })
  }

  placement = pick(edit rng, ["", "at {copy_name}", "only {copy_name}"])
  "{pick(edit rng, session_names)} {placement} wait {patience}: {operations.join("; ")}"
}

fn pick(edit rng: random.Rng, choices: [Text]) -> Text { choices[rng.below(choices.size)] }
