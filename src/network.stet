// The simulated links between copies, and the commits that are on their way.
import ./commit { Time, time_after }
import ./token { CommitId, CopyIndex }

// A length of time in a script. It's bounded so that using up the clock takes millions of steps.
pub type Milliseconds = u32

const default_delay: Milliseconds = 100

// Two different copies. A link behaves the same in both directions.
pub type Link { pub readonly low: CopyIndex, pub readonly high: CopyIndex } where low < high

// A commit on its way from its origin. Those that are due together arrive in the order sent.
pub data Message { id: CommitId, to: CopyIndex, due: Time, serial: Size }

pub type Network {
  delays: Map<Link, Milliseconds>,
  cut_links: Set<Link>,
  in_flight: Heap<Message>,
  sent: Size,
}

pub fn Link.new(a: CopyIndex, b: CopyIndex) -> Link {
  require a != b

  Link { low: min(a, b), high: max(a, b) }
}

fn arrives_first(a: Message, b: Message) -> Bool { (a.due, a.serial) < (b.due, b.serial) }

pub fn Network.new() -> Network {
  Network { delays: Map(), cut_links: Set(), in_flight: Heap(), sent: 0 }
}

// Commits that are already on their way keep their times, so later ones may overtake them.
pub fn Network.set_delay(edit self, link: Link, delay: Milliseconds) { @delays[link] = delay }

// Returns when something that's sent now would arrive.
pub fn Network.due(self, link: Link, now: Time) -> Time {
  time_after(now, @delays.get(link) else default_delay)
}

pub fn Network.send(edit self, id: CommitId, to: CopyIndex, now: Time) {
  message = Message { id, to, due: @due(Link(id.origin, to), now), serial: @sent }
  @in_flight.push(message, arrives_first)
  @sent += 1
}

pub fn Network.next_due(self) -> Time? { @in_flight.peek()?.due }

// Removes the next message to arrive.
pub fn Network.take_next(edit self) -> Message? { @in_flight.pop(arrives_first) }

// The same, unless it's due after `time`.
pub fn Network.take_due(edit self, time: Time) -> Message? {
  if (try @next_due()) > time { return none }
  @take_next()
}

pub fn Network.is_cut(self, link: Link) -> Bool { @cut_links.has(link) }

// Returns how many messages were lost.
pub fn Network.cut(edit self, link: Link) -> Size {
  @cut_links.add(link)
  @lose(message => Link(message.id.origin, message.to) == link)
}

pub fn Network.heal(edit self, link: Link) { @cut_links.swap_remove(link) }

// Loses the messages to and from a copy, and returns how many there were.
pub fn Network.disconnect(edit self, index: CopyIndex) -> Size {
  @lose(message => message.id.origin == index or message.to == index)
}

fn Network.lose(edit self, is_lost: fn(Message) -> Bool) -> Size {
  before = @in_flight.size
  @in_flight.retain(message => not is_lost(message), arrives_first)
  before - @in_flight.size
}

test "messages arrive by time, and then in the order sent" {
  var network = Network(), numbers = List<Int>()
  network.send(CommitId { origin: 0, number: 1 }, 1, 0)
  network.set_delay(Link(1, 0), 10)
  for number in 2..=5 { network.send(CommitId { origin: 0, number }, 1, 5) }
  expect network.next_due() == 15 and network.take_due(14) is none

  while network.take_due(100) is some(message) { numbers.push(message.id.number) }
  expect numbers == [2, 3, 4, 5, 1]
}
