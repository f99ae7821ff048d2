import ./token { token_of }

// Decides for a session that has seen two commits, and gives up at 10 ms.
fn decide_at(now: Time, statuses: [Status], placement: Placement) -> Decision {
  decide(statuses, token_of([(0, 2)]), placement, now, 10).decision
}

test "the preferred copy serves if it has caught up, and otherwise the first that has" {
  statuses: List<Status> = [
    :up(token_of([(0, 1)])),
    :down,
    :up(token_of([(0, 2)])),
    :up(token_of([(0, 3)])),
  ]
  expect decide_at(0, statuses, :prefer(3)) == :serve(3)
  expect decide_at(0, statuses, each(Placement.anywhere, :prefer(0), :prefer(1))) == :serve(2)
}

test "the copies that wouldn't do are given in the order tried, each once" {
  statuses: List<Status> = [:down, :up(token_of([(0, 1)])), :up(token_of([(0, 2)])), :down]
  (placement, passed_over) = each<(Placement, List<CopyIndex>)>(
    (:anywhere, [0, 1]),
    (:prefer(1), [1, 0]),
    (:prefer(2), []),
    (:only(3), [3]),
  )
  expect decide(statuses, token_of([(0, 2)]), placement, 0, 10).passed_over == passed_over
}

test "a session that insists on one copy waits for it, and then is declined" {
  statuses: List<Status> = [:up(token_of([(0, 2)])), each(Status.down, :up(token_of([(0, 1)])))]
  expect decide_at(9, statuses, :only(1)) == :wait
  expect decide_at(10, statuses, :only(1)) == :decline
}

test "a copy that catches up just at the deadline still serves" {
  expect decide_at(10, [:up(token_of([(0, 2)]))], :anywhere) == :serve(0)
}

test "a session that has seen nothing still needs a copy that's up" {
  expect decide([:down, :down], Token.empty(), :anywhere, 0, 0).decision == :decline
}
