// Reads a script, which has one step on each line. README.md describes the steps.
import json
import scan { Scanner }
import ./copies { Copies, name_chars }
import ./network { Link, Milliseconds }
import ./routing { Placement }
import ./token { CommitId, CommitNumber, CopyIndex, Token }
import ./transaction { Check, Operation, Transaction }

const default_patience: Milliseconds = 1000

// `patience` is how long the session will wait for a copy that has caught up.
pub data Request { transaction: Transaction, placement: Placement, patience: Milliseconds }

pub type Step =
  | request(Request)
  | merge(Text, Text)
  | resume(session: Text, Token)
  | delay(Link, Milliseconds)
  | cut(Link)
  | heal(Link)
  | kill(CopyIndex)
  | restart(CopyIndex)
  | wait(Milliseconds)
  | settle
  | show

// The words that begin a step other than a transaction. No session may have one as its name.
type Keyword = merge | resume | delay | cut | heal | kill | restart | wait | settle | show

pub data Line { number: Int, source: Str, step: Step }

pub data Mistake { line: Int, column: Int, message: Text }

// What a key or a value may have without quotes.
const word_chars = ascii_set_where(c => c is '!'..='~' and c is not '"' | ';')
const quote_or_escape = ascii_set("\"\\")

pub fn parse(text: Str, copies: Copies) -> List<Line> {
  var lines = List<Line>()
  for index, source in text.lines() {
    var input = scan.new(source, scan.Comments { line: "#" })
    if input.skip_to_token() is none { continue }

    step = read_line(edit input, copies) catch e {
      fail Mistake { line: index + 1, column: e.column, message: e.message }
    }

    lines.push(Line { number: index + 1, source: source.trim(), step })
  }

  lines
}

// Spells a key so that a script could use it.
pub fn spell(key: Str) -> Text {
  is_word = not key.is_empty() and key[0] != '#' and key.bytes.all(c => word_chars.has(c))
  if is_word { key } else { json.quote(key) }
}

fn read_line(edit input: Scanner, copies: Copies) -> Step {
  step = read_step(edit input, copies)
  if input.skip_to_token() is not none { fail input.error("expected the end of the line") }
  step
}

fn read_step(edit input: Scanner, copies: Copies) -> Step {
  for keyword in Keyword.all {
    if not input.eat_keyword(keyword.name, name_chars) { continue }
    return match keyword {
      :merge => :merge(read_session(edit input), read_session(edit input))
      :resume => :resume(read_session(edit input), read_token(edit input, copies))
      :delay => :delay(read_link(edit input, copies), read_duration(edit input))
      :cut => :cut(read_link(edit input, copies))
      :heal => :heal(read_link(edit input, copies))
      :kill => :kill(read_copy(edit input, copies))
      :restart => :restart(read_copy(edit input, copies))
      :wait => :wait(read_duration(edit input))
      :settle => :settle
      :show => :show
    }
  }

  :request(read_request(edit input, copies))
}

fn read_request(edit input: Scanner, copies: Copies) -> Request {
  session = read_session(edit input)
  placement: Placement = if input.eat_keyword("at", name_chars) {
    :prefer(read_copy(edit input, copies))
  } else if input.eat_keyword("only", name_chars) {
    :only(read_copy(edit input, copies))
  } else {
    :anywhere
  }

  has_patience = input.eat_keyword("wait", name_chars)
  patience = if has_patience { read_duration(edit input) } else { default_patience }
  if not input.eat_token(":") {
    fail input.error("expected a colon, as in ann at east: get plan")
  }

  Request { transaction: read_transaction(edit input, session), placement, patience }
}

fn read_transaction(edit input: Scanner, session: Str) -> Transaction {
  var checks = List<Check>(), operations = List<Operation>()
  loop {
    start = next_offset(edit input)
    if read_operation(edit input) is some(operation) {
      operations.push(operation)
    } else if read_check(edit input) is some(check) {
      if not operations.is_empty() {
        fail input.error_at(start, "a check has to come before any get, set, delete or list")
      }

      checks.push(check)
    } else {
      or_check = if operations.is_empty() { ", or a check: latest, expect or absent" } else { "" }
      fail input.error("expected get, set, delete or list{or_check}")
    }

    if not input.eat_token(";") { return Transaction { session, checks, operations } }
  }
}

// Returns none, and reads nothing, if what comes next isn't a check.
fn read_check(edit input: Scanner) -> Check? {
  if input.eat_keyword("latest", word_chars) {
    return Check { key: read_text(edit input, "a key") }
  }

  if input.eat_keyword("absent", word_chars) {
    return Check { key: read_text(edit input, "a key"), expected: :absent }
  }

  if not input.eat_keyword("expect", word_chars) { return none }

  key = read_text(edit input, "a key")
  Check { key, expected: :text(read_text(edit input, "a value")) }
}

// The same, for a `get`, a `set`, a `delete` or a `list`.
fn read_operation(edit input: Scanner) -> Operation? {
  if input.eat_keyword("get", word_chars) { return :get(read_text(edit input, "a key")) }
  if input.eat_keyword("delete", word_chars) {
    return :write(read_text(edit input, "a key"), :deleted)
  }

  if input.eat_keyword("set", word_chars) {
    key = read_text(edit input, "a key")
    return :write(key, :text(read_text(edit input, "a value")))
  }

  if input.eat_keyword("list", word_chars) {
    :list(read_text(edit input, "a prefix"))
  } else {
    none
  }
}

// Reads a plain word, or a string in quotes with JSON's escapes.
fn read_text(edit input: Scanner, what: Str) -> Text {
  start = next_offset(edit input)
  if not input.eat("\"") {
    word: Text = input.eat_while(word_chars)
    if input.peek_byte() is some(next) and next != ';' and not next.is_space() {
      fail input.error_at(start, "{what} with this character needs quotes")
    }

    if word.is_empty() { fail input.error("expected {what}") }
    return word
  }

  loop {
    _ = input.eat_until_one_of(quote_or_escape)
    if input.eat("\"") { break }
    if input.is_at_end() { fail input.error_at(start, "this quote is never closed") }
    _ = input.eat("\\\"") or input.eat("\\\\") or input.eat("\\")
  }

  json.decode_strict<Text>(input.text_since(start)) catch _ {
    fail input.error_at(start, "this string has a bad escape or a control character")
  }
}

fn read_session(edit input: Scanner) -> Text {
  start = next_offset(edit input)
  name: Text = input.eat_word(name_chars)
  if name.is_empty() {
    fail input.error("expected a session's name, made of a to z, digits, - and _")
  }

  if Keyword.from_name(name) is not none {
    fail input.error_at(start, "a session can't be called {name}")
  }

  name
}

// Reads a token as the transcript prints it.
fn read_token(edit input: Scanner, copies: Copies) -> Token {
  // A copy may be called nothing too, but then a colon follows.
  var ahead = copy input
  if ahead.eat_keyword("nothing", name_chars) and not ahead.eat_token(":") {
    input = ahead
    return Token.empty()
  }

  var token = Token.empty()
  loop {
    origin = read_copy(edit input, copies)
    input.expect_token(":")
    start = next_offset(edit input)
    number = number_in(input.eat_word(name_chars))
      else fail input.error_at(start, "expected a commit's number")
    token.include(CommitId { origin, number })
    if not input.eat_token(",") { return token }
  }
}

fn number_in(word: Str) -> CommitNumber? { CommitNumber.of(try word.to_int()) }

fn read_copy(edit input: Scanner, copies: Copies) -> CopyIndex {
  start = next_offset(edit input)
  copies.index_of(input.eat_word(name_chars))
    else fail input.error_at(start, "expected one of the copies: {copies.names.join(", ")}")
}

fn read_link(edit input: Scanner, copies: Copies) -> Link {
  first = read_copy(edit input, copies)
  start = next_offset(edit input)
  second = read_copy(edit input, copies)
  if first == second {
    fail input.error_at(start, "a link joins two different copies")
  }

  Link(first, second)
}

fn read_duration(edit input: Scanner) -> Milliseconds {
  start = next_offset(edit input)
  milliseconds_in(input.eat_word(name_chars))
    else fail input.error_at(start, "expected a time such as 50ms or 2s, up to {u32.max_value()}ms")
}

fn milliseconds_in(word: Str) -> Milliseconds? {
  if word.strip_suffix("ms") is some(digits) { return u32.of(try digits.to_u64()) }
  seconds = try u32.of(try (try word.strip_suffix("s")).to_u64())
  u32.of(Int(seconds) * 1000)
}

// Returns where the next token starts.
fn next_offset(edit input: Scanner) -> Size {
  _ = input.skip_to_token()
  input.offset()
}
