// Checks transcripts against the rules in NOTES.md. It has no tokens or clocks, and calls none of
// the program's code: it keeps plain sets of commits, and a later write is one later in the script.
import random

const copy_names: List<Text> = ["east", "west", "north"]
const session_names: List<Text> = ["phone", "watch", "billing"]
const keys: List<Text> = ["bill", "plan", "roaming"]

// `writes` has each value as a transcript spells it.
data Made { id: Text, causes: Set<Text>, writes: Map<Text, Text> }

// The transaction that's running, and then the copy that serves it.
data Running { session: Text, allowed: List<Text>, operations: List<Text>, server: Text? = none }

pub type Model {
  made: List<Made> = [],
  seen: Map<Text, Set<Text>> = Map.of(session_names, name => (name, Set<Text>())),
  applied: Map<Text, Set<Text>> = Map.of(copy_names, name => (name, Set<Text>())),
  down: Set<Text> = Set(),
  running: Running? = none,
  expected_readings: Deque<Text> = Deque(),
}

pub fn Model.new() -> Model { Model {} }

pub fn Model.check_run(edit self, transcript: Str) {
  @down.clear()
  for line in transcript.lines() {
    if line.strip_prefix("> ") is some(step) {
      @begin(step)
    } else {
      (_, event) = line.cut_text("ms  ")
      @observe((event else panic("each event has a time")).trim())
    }
  }

  expect @expected_readings.is_empty() and @running is none
}

pub fn Model.has_converged(self) -> Bool { @applied.all((_, ids) => ids.size == @made.size) }

fn Model.begin(edit self, step: Str) {
  expect @expected_readings.is_empty() and @running is none

  (head, body) = step.cut(':')
  words = head.words().list()
  if body is some(operations) {
    allowed: List<Text> = if words is [_, "only", name, ..] { [name] } else { copy_names }
    @running = Running {
      session: words[0],
      allowed,
      operations: operations.split(';').map(part => Text(part.trim())),
    }

    return
  }

  match words {
    ["kill", name] => @down.add(name)
    ["restart", name] => @down.swap_remove(name)
    ["merge", a, b] => {
      both = @seen[a].union(@seen[b])
      @seen[a] = both
      @seen[b] = both
    }
    ["show"] => for name in copy_names {
      if @down.has(name) { continue }
      for key in keys {
        if @latest(key, @applied[name]) is some(order) {
          @expected_readings.push_back(@reading(key, order))
        }
      }
    }
    else => {}
  }
}

fn Model.observe(edit self, event: Str) {
  match event.words().list() {
    [name, "applies", id, ..] => @apply(name, id.trim_suffix(","))
    [name, "has", "caught", ..] => @serve(name)
    ["committed", "as", id, ..] => @commit(id.trim_suffix(","))
    [_, "waits,", ..] => @expect_no_copy_will_do()
    [_, "is", "declined,", ..] => {
      @expect_no_copy_will_do()
      @running = none
    }
    [key, "is", ..] if keys.any(known => known == key) => {
      expect @expected_readings.pop_front() == event
    }
    else => {}
  }
}

// Returns the position in `made` of the last of these commits to write the key.
fn Model.latest(self, key: Str, ids: Set<Text>) -> Size? {
  @made.find_last_where(made => ids.has(made.id) and made.writes.has(key))
}

fn Model.reading(self, key: Str, order: Size) -> Text {
  "{key} is {@made[order].writes[key]}, from {@made[order].id}"
}

fn Model.apply(edit self, name: Str, id: Str) {
  made = @made.first_where(each => each.id == id) else panic("{id} was never committed")
  expect not @down.has(name) and not @applied[name].has(id)
  expect @applied[name].has_all(made.causes)
  @applied[name].add(id)
}

fn Model.expect_no_copy_will_do(self) {
  running = @running else panic("no transaction is running")
  for name in running.allowed {
    expect @down.has(name) or not @applied[name].has_all(@seen[running.session])
  }
}

fn writes_of(operations: [Text]) -> Map<Text, Text> {
  var writes = Map<Text, Text>()
  for operation in operations {
    words = operation.words().list()
    if words is ["set", key, value] { writes[key] = "\"{value}\"" }
    if words is ["delete", key] { writes[key] = "deleted" }
  }

  writes
}

fn Model.serve(edit self, name: Str) {
  running = @running.take() else panic("no transaction is running")
  expect running.allowed.any(allowed => allowed == name) and not @down.has(name)
  expect @applied[name].has_all(@seen[running.session])

  for index, operation in running.operations {
    key = operation.strip_prefix("get ") else continue
    shown = @latest(key, @applied[name])

    // The old plan is never shown.
    if @latest(key, @seen[running.session]) is some(known) {
      expect shown is some(order) and order >= known
    }

    if writes_of(running.operations[..index]).get(key) is some(own) {
      @expected_readings.push_back("{key} is {own}, from this transaction")
    } else if shown is some(order) {
      @expected_readings.push_back(@reading(key, order))
      @seen[running.session].add(@made[order].id)
      @seen[running.session].add_all(@made[order].causes)
    } else {
      @expected_readings.push_back("{key} is not set")
    }
  }

  // One that writes isn't finished until it commits.
  if not writes_of(running.operations).is_empty() { @running = Running { ..running, server: name } }
}

fn Model.commit(edit self, id: Str) {
  running = @running.take() else panic("no transaction is running")
  expect @made.all(made => made.id != id)
  @made.push(Made { id, causes: @seen[running.session], writes: writes_of(running.operations) })
  @seen[running.session].add(id)
  @apply(running.server else panic("no copy is serving"), id)
}

// Returns a script with few names in it, so that its steps often collide.
pub fn random_script(edit rng: random.Rng, step_count: Int) -> Text {
  var script = ""
  for _ in 0..step_count {
    var names = copy copy_names
    rng.shuffle(edit names)
    time = pick(edit rng, ["0ms", "3ms", "40ms", "300ms"])
    script.add(match rng.below(20) {
      0 | 1 => "delay {names[0]} {names[1]} {time}"
      2 => "cut {names[0]} {names[1]}"
      3 | 4 => "heal {names[0]} {names[1]}"
      5 => "kill {names[0]}"
      6 | 7 => "restart {names[0]}"
      8 => "wait {time}"
      9 => "show"
      10 => "merge {pick(edit rng, session_names)} {pick(edit rng, session_names)}"
      else => random_transaction(edit rng, names[0], time)
    })

    script.add("\n")
  }

  script
}

fn random_transaction(edit rng: random.Rng, copy_name: Str, patience: Str) -> Text {
  var operations = List<Text>()
  for _ in 0..=rng.below(3) {
    key = pick(edit rng, keys)
    operations.push(match rng.below(6) {
      0 => "delete {key}"
      1 | 2 => "set {key} {rng.below(1000)}"
      else => "get {key}"
    })
  }

  placement = pick(edit rng, ["", "at {copy_name}", "only {copy_name}"])
  "{pick(edit rng, session_names)} {placement} wait {patience}: {operations.join("; ")}"
}

fn pick(edit rng: random.Rng, choices: [Text]) -> Text { choices[rng.below(choices.size)] }
