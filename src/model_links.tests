// The model's account of which commits are on their way, and when each has to arrive.

data Sent { id: Text, from: Text, to: Text, due: Int }

// A link is named by its two copies, in alphabetical order.
pub type Links {
  delays: Map<Text, Int> = Map(),
  cut_links: Set<Text> = Set(),
  on_the_way: List<Sent> = [],
}

pub fn Links.new() -> Links { Links {} }

fn link(a: Str, b: Str) -> Text {
  if a < b { "{a} {b}" } else { "{b} {a}" }
}

pub fn Links.set_delay(edit self, a: Str, b: Str, delay: Int) { @delays[link(a, b)] = delay }

pub fn Links.is_cut(self, a: Str, b: Str) -> Bool { @cut_links.has(link(a, b)) }

pub fn Links.cut(edit self, a: Str, b: Str) {
  @cut_links.add(link(a, b))
  @on_the_way.retain(sent => link(sent.from, sent.to) != link(a, b))
}

pub fn Links.heal(edit self, a: Str, b: Str) { @cut_links.swap_remove(link(a, b)) }

pub fn Links.disconnect(edit self, name: Str) {
  @on_the_way.retain(sent => sent.from != name and sent.to != name)
}

pub fn Links.send(edit self, id: Str, from: Str, to: Str, now: Int) {
  if @is_cut(from, to) { return }
  @on_the_way.push(Sent { id, from, to, due: now + (@delays.get(link(from, to)) else 100) })
}

pub fn Links.arrive(edit self, id: Str, to: Str, now: Int) {
  at = @on_the_way.find_where(sent => sent.id == id and sent.to == to and sent.due == now)
  @on_the_way.remove(at else panic("{id} wasn't due at {to} at {now}ms"))
}

pub fn Links.is_on_its_way(self, id: Str, to: Str) -> Bool {
  @on_the_way.any(sent => sent.id == id and sent.to == to)
}

pub fn Links.has_delivered_all_by(self, time: Int) -> Bool {
  @on_the_way.all(sent => sent.due > time)
}

pub fn Links.last_due(self) -> Int? { @on_the_way.map(sent => sent.due).max() }
