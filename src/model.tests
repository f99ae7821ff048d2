// Checks transcripts against the rules in NOTES.md. It has no tokens, and calls none of the
// program's code: it keeps plain sets of commits, and a later write is one later in the script.
import random
import ./model_links { Links }

const session_names: List<Text> = ["phone", "watch", "billing"]
const keys: List<Text> = ["bill", "plan", "plan/roaming"]  // These are in order.
const prefixes: List<Text> = [`""`, "b", "plan", "plan/", "roaming"]

// `writes` has each value as a transcript spells it.
data Made { id: Text, origin: Text, time: Int, causes: Set<Text>, writes: Map<Text, Text> }

// The transaction that's running, and then the copy that serves it. `allowed` has the best first.
data Running {
  session: Text,
  allowed: List<Text>,
  deadline: Int,
  operations: List<Text>,
  server: Text? = none,
}

// - `held`: each copy and commit that has arrived there, but isn't applied.
// - `expected_readings`: what the step has yet to say about records, and whether it's refused.
// - `has_bad_session_line`: whether the next run will drop one. That takes nothing from `seen`.
// - `forgotten`: what any session may have seen, for all that sessions.log still says.
// - `expected_mending`: what the run has yet to say about mending the store.
// - `step_end`: when the step ends. For a transaction, that's known once it's served or declined.
// - `refused`: the commit that was never made, if the last run had to stop for one in a token.
pub type Model {
  pub readonly copy_names: List<Text>,
  applied: Map<Text, Set<Text>>,
  made: List<Made> = [],
  seen: Map<Text, Set<Text>> = Map.of(session_names, name => (name, Set<Text>())),
  down: Set<Text> = Set(),
  held: Set<(Text, Text)> = Set(),
  links: Links = Links(),
  now: Int = 0,
  step_end: Int = 0,
  running: Running? = none,
  expected_readings: Deque<Text> = Deque(),
  has_bad_session_line: Bool = false,
  forgotten: Set<Text> = Set(),
  expected_mending: Deque<Text> = Deque(),
  pub readonly refused: Text? = none,
}

pub fn Model.new(copy_names: [Text]) -> Model {
  Model { copy_names, applied: Map.of(copy_names, name => (name, Set<Text>())) }
}

pub fn Model.check_run(edit self, transcript: Str) {
  @start_run()
  for line in transcript.lines() {
    expect @refused is none
    if line.strip_prefix("> ") is some(step) {
      @finish_step()
      @begin(step)
    } else {
      (time, some(event)) = line.cut_text("ms  ") else panic("each event has a time")
      @pass_time_to(time_in(time))
      @observe(event.trim())
    }
  }

  @finish_step()
  @end_run()
}

pub fn Model.commits_on(self, name: Str) -> Set<Text> { @applied[name] }

pub fn Model.has_converged(self) -> Bool { @applied.all((_, ids) => ids.size == @made.size) }

// Between runs, a copy's log stops holding a commit.
pub fn Model.lose(edit self, name: Str, id: Str) { @applied[name].swap_remove(id) }

pub fn Model.spoil_session_line(edit self) { @has_bad_session_line = true }

// Returns the commits that no copy has any more. Their authors saw them, so the store can't open.
pub fn Model.lost_everywhere(self) -> List<Text> {
  @made.map(made => made.id).filter(id => @applied.all((_, ids) => not ids.has(id)))
}

fn time_in(text: Str) -> Int {
  text.trim().trim_suffix("ms").to_int() else panic("{text} isn't a time")
}

fn Model.start_run(edit self) {
  @down.clear()
  @held.clear()
  @links = Links()
  @now = @made.last()?.time else 0
  @step_end = @now
  @refused = none

  for name in @copy_names {
    lost = @made_at(name).map(made => made.id).filter(id => not @applied[name].has(id))
    first = lost.first() else continue
    ids = if lost.size == 1 { first } else { "{first} to {lost[lost.size - 1]}" }
    @expected_mending.push_back("{name} has lost {ids}, which it gets back")
  }

  is_risky = @has_bad_session_line or @applied.any((_, ids) => not ids.has_all(@forgotten))
  if is_risky { @forgotten = Set.of(@made.map(made => made.id)) }
  if is_risky or not @expected_mending.is_empty() { @mend() }
  @has_bad_session_line = false
  for made in copy @made { @broadcast(made) }
}

// All that's on its way arrives, with no line to say so, and is applied if it can be. One pass will
// do, since a commit is made after all that it depends on.
fn Model.end_run(edit self) {
  for made in copy @made {
    for name in copy @copy_names {
      has_arrived = @held.has((name, made.id)) or @links.is_on_its_way(made.id, name)
      if has_arrived and @is_ready(name, made.id) { @applied[name].add(made.id) }
    }
  }
}

fn Model.mend(edit self) {
  for name in @copy_names { @applied[name] = Set.of(@made.map(made => made.id)) }
  latest = @copy_names.filter_map(name => @made_at(name).last().map(made => Text(made.id)))
  token = if latest.is_empty() { "nothing" } else { latest.join(",") }
  @expected_mending.push_back("every copy is brought up to date, and has {token}")
}

fn Model.finish_step(edit self) {
  expect @expected_readings.is_empty() and @expected_mending.is_empty() and @running is none
  @pass_time_to(@step_end)
  @expect_nothing_left_by(@now)
}

// Time only moves on once all has happened that could, so no session waits longer than it must.
fn Model.pass_time_to(edit self, time: Int) {
  expect time >= @now
  if time == @now { return }

  @expect_nothing_left_by(time - 1)
  if @running is some(running) {
    expect @best_copy(running) is none and time <= running.deadline
  }

  @now = time
}

fn Model.expect_nothing_left_by(self, time: Int) {
  expect @links.has_delivered_all_by(time)
  for (name, id) in @held { expect not @is_ready(name, id) }
}

fn Model.begin(edit self, step: Str) {
  if step.words().list() is ["resume", session, token] { return @resume(session, token) }

  (head, body) = step.cut(':')
  words = head.words().list()
  if body is some(operations) { return @begin_transaction(words, operations) }

  match words {
    ["delay", a, b, time] => @links.set_delay(a, b, time_in(time))
    ["cut", a, b] => @links.cut(a, b)
    ["heal", a, b] if @links.is_cut(a, b) => {
      @links.heal(a, b)
      @reconnect(a, b)
    }
    ["kill", name] => {
      @down.add(name)
      @links.disconnect(name)
      @held.retain(((holder, _)) => holder != name)
    }
    ["restart", name] if @down.has(name) => {
      @down.swap_remove(name)
      for other in copy @copy_names { @reconnect(name, other) }
    }
    ["wait", time] => @step_end = @now + time_in(time)
    ["settle"] => @step_end = @links.last_due() else @now
    ["merge", a, b] => {
      both = @seen[a].union(@seen[b])
      @seen[a] = both
      @seen[b] = both
    }
    ["show"] => for name in @copy_names {
      if @down.has(name) { continue }
      for key in keys {
        if @latest(key, @applied[name]) is some(order) {
          @expected_readings.push_back(@reading(key, order))
        }
      }
    }
    else => {}
  }
}

fn Model.begin_transaction(edit self, words: [Str], operations: Str) {
  @now += 1
  allowed: List<Text> = match words {
    [_, "only", name, ..] => [name]
    [_, "at", name, ..] => @copy_names.sorted_by(other => other != name)
    else => @copy_names
  }

  [session, .., "wait", patience] = words else panic("each random transaction has a wait")
  parts = operations.split(';').map(part => Text(part.trim()))
  @running = Running { session, allowed, deadline: @now + time_in(patience), operations: parts }

  for key in Set.of(parts.filter_map(part => checked_key(part))) {
    @expected_readings.push_back(match @last_write(key) {
      some(order) => "{key} was last written by {@made[order].id}"
      none => "{key} has never been written"
    })
  }
}

fn checked_key(operation: Str) -> Text? {
  if operation.words().list() is ["latest" | "expect" | "absent", key, ..] { key } else { none }
}

fn Model.made_at(self, origin: Str) -> List<Made> { @made.filter(made => made.origin == origin) }

// In a token, east:2 stands for the first two commits that were made at east.
fn Model.resume(edit self, session: Str, token: Str) {
  var given = List<Made>()
  for id in token.split(',') {
    (origin, _) = id.cut(':')
    history = @made_at(origin)
    last = history.find_where(made => made.id == id) else {
      @refused = id
      return
    }

    given.extend(history[..last + 1])
  }

  for made in given {
    @seen[session].add(made.id)
    @seen[session].add_all(made.causes)
  }
}

// Sends a commit from its origin, if both are up and the other copy lacks it.
fn Model.send(edit self, made: Made, to: Str) {
  if @down.has(made.origin) or @down.has(to) or @applied[to].has(made.id) { return }
  @links.send(made.id, made.origin, to, @now)
}

fn Model.broadcast(edit self, made: Made) {
  for name in copy @copy_names { @send(made, name) }
}

fn Model.reconnect(edit self, a: Str, b: Str) {
  for made in @made_at(a) { @send(made, b) }
  for made in @made_at(b) { @send(made, a) }
}

fn Model.observe(edit self, event: Str) {
  match event.words().map(word => word.trim_suffix(",").trim_suffix(":")) {
    [_, "has", "lost", ..] | ["every", "copy", ..] => expect @expected_mending.pop_front() == event
    [name, "applies", id] => {
      @links.arrive(id, name, @now)
      @apply(name, id)
    }
    [name, "applies", id, "which", "it", "held", "back"] => {
      expect @held.has((name, id))
      @held.swap_remove((name, id))
      @apply(name, id)
    }
    [name, "holds", "back", id, ..] => {
      @links.arrive(id, name, @now)
      expect not @is_ready(name, id)
      @held.add((name, id))
    }
    [name, "ignores", id, ..] => {
      @links.arrive(id, name, @now)
      expect @applied[name].has(id) or @held.has((name, id))
    }
    [name, "has", "caught", ..] => @serve(name)
    ["committed", "as", id, ..] => @commit(id)
    [_, "waits", "until", time, ..] => {
      running = @running else panic("no transaction is running")
      expect @best_copy(running) is none and time_in(time) == running.deadline
    }
    [_, "is", "declined", ..] => {
      running = @running.take() else panic("no transaction is running")
      @expect_nothing_left_by(@now)
      expect @best_copy(running) is none and @now == running.deadline
      @step_end = @now
    }
    [_, "is", "refused", ..] | ["found", ..] => expect @expected_readings.pop_front() == event
    [key, "is" | "was" | "has", ..] if keys.any(known => known == key) => {
      expect @expected_readings.pop_front() == event
    }
    else => {}
  }
}

// Returns the position in `made` of the last of these commits to write the key.
fn Model.latest(self, key: Str, ids: Set<Text>) -> Size? {
  @made.find_last_where(made => ids.has(made.id) and made.writes.has(key))
}

// The same, of all the commits that were ever made, wherever they are.
fn Model.last_write(self, key: Str) -> Size? { @made.find_last_where(made => made.writes.has(key)) }

fn Model.reading(self, key: Str, order: Size) -> Text {
  "{key} is {@made[order].writes[key]}, from {@made[order].id}"
}

// Returns whether the copy has this commit's causes, and all that its origin made before it.
fn Model.is_ready(self, name: Str, id: Str) -> Bool {
  at = @made.find_where(each => each.id == id) else panic("{id} was never committed")
  @applied[name].has_all(@made[at].causes)
    and @made[..at].all(made => made.origin != @made[at].origin or @applied[name].has(made.id))
}

fn Model.apply(edit self, name: Str, id: Str) {
  expect not @down.has(name) and not @applied[name].has(id) and @is_ready(name, id)
  @applied[name].add(id)
}

fn Model.best_copy(self, running: Running) -> Text? {
  var needed = copy @seen[running.session]
  for key in running.operations.filter_map(operation => checked_key(operation)) {
    if @last_write(key) is some(order) { needed.add(@made[order].id) }
  }

  running.allowed.first_where(name => not @down.has(name) and @applied[name].has_all(needed))
}

fn writes_of(operations: [Text]) -> Map<Text, Text> {
  var writes = Map<Text, Text>()
  for operation in operations {
    words = operation.words().list()
    if words is ["set", key, value] { writes[key] = "\"{value}\"" }
    if words is ["delete", key] { writes[key] = "deleted" }
  }

  writes
}

fn Model.serve(edit self, name: Str) {
  running = @running.take() else panic("no transaction is running")
  expect @best_copy(running) == name
  @step_end = @now

  var is_refused = false
  for operation in running.operations {
    key = checked_key(operation) else continue
    if not @check(running.session, key, operation) { is_refused = true }
  }

  if is_refused {
    return @expected_readings.push_back("{running.session} is refused, and nothing was written")
  }

  for index, operation in running.operations {
    own = writes_of(running.operations[..index])
    if operation.strip_prefix("get ") is some(key) {
      @expected_readings.push_back(@get(running.session, name, key, own))
    }

    if operation.strip_prefix("list ") is some(prefix) { @list(running.session, name, prefix, own) }
  }

  // One that writes isn't finished until it commits.
  if not writes_of(running.operations).is_empty() { @running = Running { ..running, server: name } }
}

// Returns the line that a `get` prints. `own` is what its transaction has written so far.
fn Model.get(edit self, session: Str, server: Str, key: Str, own: Map<Text, Text>) -> Text {
  shown = @latest(key, @applied[server])

  // The old plan is never shown.
  if @latest(key, @seen[session]) is some(known) { expect shown is some(order) and order >= known }

  if own.get(key) is some(value) { return "{key} is {value}, from this transaction" }
  @read(session, key, shown)
}

// The session has seen that a record is deleted, though no line says so.
fn Model.list(edit self, session: Str, server: Str, prefix: Str, own: Map<Text, Text>) {
  var lines = List<Text>()
  for key in keys {
    if not key.starts_with(prefix.trim_chars("\"")) { continue }
    line = @get(session, server, key, own)
    if line.starts_with("{key} is \"") { lines.push(line) }
  }

  noun = if lines.size == 1 { "record" } else { "records" }
  @expected_readings.push_back("found {lines.size} {noun} under {prefix}")
  for line in lines { @expected_readings.push_back(line) }
}

fn Model.read(edit self, session: Str, key: Str, shown: Size?) -> Text {
  order = shown else return "{key} is not set"
  @seen[session].add(@made[order].id)
  @seen[session].add_all(@made[order].causes)
  @reading(key, order)
}

// Returns whether a check passes. It makes no difference which copy serves it.
fn Model.check(edit self, session: Str, key: Str, operation: Str) -> Bool {
  last = @last_write(key)
  @expected_readings.push_back(@read(session, key, last))

  actual: Text = if last is some(order) and @made[order].writes[key] != "deleted" {
    @made[order].writes[key]
  } else {
    "absent"
  }

  wanted: Text = match operation.words().list() {
    ["expect", _, value] => "\"{value}\""
    ["absent", _] => "absent"
    else => return true
  }

  if actual != wanted {
    @expected_readings.push_back("{key} was expected to be {wanted}")
  }

  actual == wanted
}

fn Model.commit(edit self, id: Str) {
  running = @running.take() else panic("no transaction is running")
  origin = running.server else panic("no copy is serving")
  expect id == "{origin}:{@made_at(origin).size + 1}"

  writes = writes_of(running.operations)
  made = Made { id, origin, time: @now, causes: @seen[running.session], writes }
  @made.push(made)
  @seen[running.session].add(id)
  @apply(origin, id)
  @broadcast(made)
}

// Returns a script with few names in it, so that its steps often collide.
pub fn Model.random_script(self, edit rng: random.Rng, step_count: Int) -> Text {
  // The script can't know where its writes will be served, so this only guesses each copy's count.
  var script = "", counts = Map.of(@copy_names, name => (name, Int(@made_at(name).size)))
  var values = Map<Text, Text>()
  for made in @made {
    for key, value in made.writes { values[key] = value }
  }

  for _ in 0..step_count {
    var names = copy @copy_names
    rng.shuffle(edit names)
    time = pick(edit rng, ["0ms", "3ms", "40ms", "300ms"])
    token = random_token(edit rng, counts)
    script.add(match rng.below(22) {
      0..=4 if names.size == 1 => "settle"
      0 | 1 => "delay {names[0]} {names[1]} {time}"
      2 => "cut {names[0]} {names[1]}"
      3 | 4 => "heal {names[0]} {names[1]}"
      5 => "kill {names[0]}"
      6 | 7 => "restart {names[0]}"
      8 => "wait {time}"
      9 => "show"
      10 => "merge {pick(edit rng, session_names)} {pick(edit rng, session_names)}"
      11 | 12 if token is some(ids) => "resume {pick(edit rng, session_names)} {ids}"
      else => {
        transaction = random_transaction(edit rng, names[0], time, edit values)
        if transaction.contains("only") and transaction.contains("set") { counts[names[0]] += 1 }
        transaction
      }
    })

    script.add("\n")
  }

  script
}

// Returns recent commits of some of the copies, in the order that a transcript would print them.
fn random_token(edit rng: random.Rng, counts: Map<Text, Int>) -> Text? {
  var ids = List<Text>()
  for name, count in counts {
    number = count - rng.below(2)
    if number >= 1 and rng.below(3) > 0 { ids.push("{name}:{number}") }
  }

  if ids.is_empty() { none } else { ids.join(",") }
}

// `values` is a guess at what each record holds, so that checks often pass and often fail.
fn random_transaction(
  edit rng: random.Rng,
  copy_name: Str,
  patience: Str,
  edit values: Map<Text, Text>,
) -> Text {
  var operations = List<Text>()
  while rng.below(3) == 0 { operations.push(random_check(edit rng, values)) }
  for _ in 0..if operations.is_empty() { 1 + rng.below(3) } else { rng.below(4) } {
    key = pick(edit rng, keys)
    operations.push(match rng.below(7) {
      0 => "delete {key}"
      1 | 2 => "set {key} {rng.below(1000)}"
      3 => "list {pick(edit rng, prefixes)}"
      else => "get {key}"
    })
  }

  for key, value in writes_of(operations) { values[key] = value }
  placement = pick(edit rng, ["", "at {copy_name}", "only {copy_name}"])
  "{pick(edit rng, session_names)} {placement} wait {patience}: {operations.join("; ")}"
}

fn random_check(edit rng: random.Rng, values: Map<Text, Text>) -> Text {
  key = pick(edit rng, keys)
  value: Text = values.get(key) else "deleted"
  match rng.below(6) {
    0 | 1 => "latest {key}"
    2 => "expect {key} {value.trim_chars("\"")}"
    3 => "absent {key}"
    else => if value == "deleted" {
      "absent {key}"
    } else {
      "expect {key} {value.trim_chars("\"")}"
    }
  }
}

fn pick(edit rng: random.Rng, choices: [Text]) -> Text { choices[rng.below(choices.size)] }
