const east_and_west = Copies { names: ["east", "west"] }

fn step_of(line: Str) -> Step { parse(line, east_and_west)[0].step }

fn request_of(line: Str) -> Request {
  :request(request) = step_of(line) else panic("the line is a transaction")
  request
}

fn mistake_in(text: Str) -> Text {
  _ = parse(text, east_and_west) catch e { return "{e.line}:{e.column} {e.message}" }
  "none"
}

test "a transaction names its session, and may name a copy and how long it waits" {
  expect request_of("ann: get plan; set plan gold;delete offer") == Request {
    transaction: Transaction {
      session: "ann",
      operations: [:get("plan"), :write("plan", :text("gold")), :write("offer", :deleted)],
    },
    placement: :anywhere,
    patience: 1000,
  }

  expect request_of("ann at west: get plan").placement == :prefer(1)
  expect request_of("ann only east wait 2s: get a")
    is Request { placement: :only(0), patience: 2000, .. }
  expect request_of("ann wait 4294967295ms: get plan").patience == 4294967295
}

test "a transaction may begin with checks, or have nothing else" {
  expect request_of(`ann: latest plan; absent "home zone"; expect a b; get bill`).transaction
    == Transaction {
      session: "ann",
      checks: [
        Check { key: "plan" },
        Check { key: "home zone", expected: :absent },
        Check { key: "a", expected: :text("b") },
      ],
      operations: [:get("bill")],
    }

  expect request_of("latest: latest latest").transaction
    == Transaction { session: "latest", checks: [Check { key: "latest" }], operations: [] }
}

test "a check after a get, a set, a delete or a list is a mistake" {
  operation = each("get bill", "set a 10", "delete a", "list a/b")
  check = each("latest plan", "expect plan basic", "absent plan")
  expect mistake_in("ann: latest a; {operation}; {check}")
    == "1:26 a check has to come before any get, set, delete or list"
}

test "other steps begin with a keyword" {
  expect step_of("delay west east 2s") == :delay(Link(0, 1), 2000)
  expect step_of("wait 0ms") == :wait(0) and step_of("settle") == :settle
  expect request_of("waiter: get plan").transaction.session == "waiter"
  expect mistake_in("delay east east 5ms") == "1:12 a link joins two different copies"
}

test "a token that the transcript printed reads back" (first: u32?, second: u32?) {
  copies = Copies { names: [each("east", "nothing", "nothing-2", "7"), "west"] }
  var token = Token.empty()
  for origin, count in [first, second] {
    if count is some(earlier) { token.include(CommitId { origin, number: Int(earlier) + 1 }) }
  }

  expect parse("resume tv {copies.token_text(token)}", copies)[0].step == :resume("tv", token)
}

test "a bad token, or a session with a step's name, is a mistake" {
  number = each("", "0", "-1", "x", "9223372036854775807", "99999999999999999999")
  expect mistake_in("resume tv east:{number}") == "1:16 expected a commit's number"
  expect mistake_in("resume tv east:1,south:1") == "1:18 expected one of the copies: east, west"
  expect mistake_in("merge phone wait") == "1:13 a session can't be called wait"
}

test "blank lines and comments are skipped" {
  lines = parse("# a comment\r\n\r\n  ann: set room 1#2  # another\r\n", east_and_west)
  expect lines.size == 1 and lines[0].step == step_of(`ann: set room "1#2"`)
}

test "any key and value can be written in a script" (key: Text, value: Text) {
  request = request_of("ann: set {spell(key)} {spell(value)}; get {json.quote(key)}")
  expect request.transaction.operations == [:write(key, :text(value)), :get(key)]
}

test "any key and value can be checked" (key: Text, value: Text) {
  request = request_of("ann: expect {spell(key)} {spell(value)}; absent {json.quote(key)}")
  expect request.transaction.checks
    == [Check { key, expected: :text(value) }, Check { key, expected: :absent }]
}

test "a list needs one prefix, which is spelled as a key is" (prefix: Text) {
  expect request_of("list: list {spell(prefix)}; list {json.quote(prefix)}; get list").transaction
    == Transaction { session: "list", operations: [:list(prefix), :list(prefix), :get("list")] }
  expect mistake_in("ann: list{each("", "; get plan")}") == "1:10 expected a prefix"
  expect mistake_in("ann: list a b") == "1:13 expected the end of the line"
  expect mistake_in("ann: list é") == "1:11 a prefix with this character needs quotes"
}

test "a mistake is reported with its place" {
  expect mistake_in("\nann at south: get plan") == "2:8 expected one of the copies: east, west"
  expect mistake_in("ann get plan") == "1:5 expected a colon, as in ann at east: get plan"
  expect mistake_in("Ann: get a")
    == "1:1 expected a session's name, made of a to z, digits, - and _"
  expect mistake_in("ann: get plan;") == "1:15 expected get, set, delete or list"
  expect mistake_in("ann: expects plan gold")
    == "1:6 expected get, set, delete or list, or a check: latest, expect or absent"
  expect mistake_in("ann: expect plan; set plan gold") == "1:17 expected a value"
  expect mistake_in("ann: absent plan gold") == "1:18 expected the end of the line"
  expect mistake_in("ann: latest") == "1:12 expected a key"
  expect mistake_in("ann: set plan") == "1:14 expected a value"
  expect mistake_in("ann: set plan Gold Plus") == "1:20 expected the end of the line"
  expect mistake_in("ann: set plan Café") == "1:15 a value with this character needs quotes"
  expect mistake_in(`ann: get "plan\"`) == "1:10 this quote is never closed"
  expect mistake_in(`ann: get "\q"`) == "1:10 this string has a bad escape or a control character"
}

test "a time needs a unit, and has to be in range" {
  time = each("5", "ms", "-1ms", "4294967296ms", "4294968s", "99999999999999999999s")
  expect mistake_in("ann wait {time}: get plan")
    == "1:10 expected a time such as 50ms or 2s, up to 4294967295ms"
}

test "a damaged line is refused or read, and never panics" (position: u8, junk: Text) {
  line = `ann only east wait 20ms: get plan; set "a\"b" "c\\"; delete d # e`
  at = Int(position) % line.size
  _ = mistake_in(line[..at] + junk + each("", line[at..]))
}

test "half a surrogate pair is a mistake, since different keys would read alike" {
  key = each(`"\ud83d"`, `"\ude00"`, `"plan \ud83d!"`)
  expect mistake_in("ann: get {key}") == "1:10 this string has a bad escape or a control character"
  expect step_of(`ann: get "\ud83d\ude00"`) == step_of(`ann: get "😀"`)
}

test "the token of a session that has seen nothing can be resumed" {
  expect mistake_in("resume tv nothing") == "none"
}
