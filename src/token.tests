type Origin = Int where 0 <= it <= 3
type Number = Int where 1 <= it <= 5

// Returns the token that has these commits.
pub fn token_of(ids: [(Origin, Number)]) -> Token {
  var token = Token.empty()
  for (origin, number) in ids { token.include(CommitId { origin, number }) }
  token
}

test "a token has the earlier commits of an origin, and none of another's" {
  token = token_of([(1, 3), (1, 2)])
  expect token.has(CommitId { origin: 1, number: 1 })
  expect token.has(CommitId { origin: 1, number: 3 })
  expect not token.has(CommitId { origin: 1, number: 4 })
  expect not token.has(CommitId { origin: each(0, 2), number: 1 })
}

test "a copy that's ahead on one origin can be behind on another" {
  applied = token_of([(0, 5), (1, 1)])
  session = token_of([(0, 1), (1, 2), (3, 1)])
  expect not applied.covers(session) and not session.covers(applied)
  expect session.beyond(applied)
    == [CommitId { origin: 1, number: 2 }, CommitId { origin: 3, number: 1 }]
}

test "a merge is the token of one device that saw it all" (
  phone: List<(Origin, Number)>,
  laptop: List<(Origin, Number)>,
) {
  expect token_of(phone).merged(token_of(laptop)) == token_of(phone + laptop)
}

test "nothing is beyond a token that covers it" (a: Token, b: Token) {
  expect a.covers(b) == b.beyond(a).is_empty()
}
