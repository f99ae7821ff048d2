// The simulated links between copies, and the commits that are on their way.
import ./commit { Time }
import ./token { CommitId, CopyIndex }

// A length of time in a script. It's bounded so that no script can use up the store's clock.
pub type Milliseconds = u32

const default_delay: Milliseconds = 100

// Two different copies. A link behaves the same in both directions.
pub type Link { pub readonly low: CopyIndex, pub readonly high: CopyIndex } where low < high

// A commit on its way from its origin. Those that are due together arrive in the order sent.
pub data Message { id: CommitId, to: CopyIndex, due: Time, serial: Size }

pub type Network { delays: Map<Link, Milliseconds>, in_flight: Heap<Message>, sent: Size }

pub fn Link.new(a: CopyIndex, b: CopyIndex) -> Link {
  require a != b

  Link { low: min(a, b), high: max(a, b) }
}

fn arrives_first(a: Message, b: Message) -> Bool { (a.due, a.serial) < (b.due, b.serial) }

pub fn Network.new() -> Network { Network { delays: Map(), in_flight: Heap(), sent: 0 } }

// Commits that are already on their way keep their times, so later ones may overtake them.
pub fn Network.set_delay(edit self, link: Link, delay: Milliseconds) { @delays[link] = delay }

// Returns when something that's sent now would arrive.
pub fn Network.due(self, link: Link, now: Time) -> Time {
  now + (@delays.get(link) else default_delay)
}

pub fn Network.send(edit self, id: CommitId, to: CopyIndex, now: Time) {
  message = Message { id, to, due: @due(Link(id.origin, to), now), serial: @sent }
  @in_flight.push(message, arrives_first)
  @sent += 1
}

pub fn Network.next_due(self) -> Time? { @in_flight.peek()?.due }

// Removes the next message to arrive, unless it's due after `time`.
pub fn Network.take_due(edit self, time: Time) -> Message? {
  if (try @next_due()) > time { return none }
  @in_flight.pop(arrives_first)
}

test "messages arrive by time, and then in the order sent" {
  var network = Network(), numbers = List<Int>()
  network.send(CommitId { origin: 0, number: 1 }, 1, 0)
  network.set_delay(Link(1, 0), 10)
  for number in 2..=5 { network.send(CommitId { origin: 0, number }, 1, 5) }
  expect network.next_due() == 15 and network.take_due(14) is none

  while network.take_due(100) is some(message) { numbers.push(message.id.number) }
  expect numbers == [2, 3, 4, 5, 1]
}
