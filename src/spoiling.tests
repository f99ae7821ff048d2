// Spoils the ends of logs, as a bad disk or an operator might. It calls none of the program's code.
import random

// What's left of a log. Its first `sound_lines` lines are as they were, and the rest don't count.
pub data Spoiled { bytes: List<u8>, sound_lines: Size }

// Cuts off no lines, a few or all, and may leave a bad last line in their place.
pub fn spoil_end(log: Str, edit rng: random.Rng) -> Spoiled {
  lines = log.lines().map(line => "{line}\n")
  lost = if rng.below(4) == 0 { lines.size } else { rng.below(min(lines.size, 3) + 1) }
  sound_lines = lines.size - lost
  var bytes = lines[..sound_lines].join("").into_bytes()
  if lost > 0 and rng.below(2) == 0 { bytes.append(bad_line(lines[sound_lines], edit rng)) }
  Spoiled { bytes, sound_lines }
}

// Leaves a bad last line. If the newline before it is what goes bad, that's two records long.
pub fn spoil_last_line(log: Str, edit rng: random.Rng) -> List<u8> {
  lines = log.lines().map(line => "{line}\n")
  [.., last] = lines else return copy "junk".bytes
  var bytes = lines[..lines.size - 1].join("").into_bytes()
  if bytes.is_empty() or rng.below(4) > 0 { return bytes + bad_line(last, edit rng) }

  _ = bytes.pop()
  concat([bytes, "?", last])
}

// Cuts a line short, or changes one byte of it to anything but a newline.
fn bad_line(line: Str, edit rng: random.Rng) -> List<u8> {
  var bytes = copy line.bytes
  if rng.below(3) == 0 {
    bytes.truncate(1 + rng.below(bytes.size - 1))
  } else {
    at = rng.below(bytes.size)
    others = List.filled_by(256, byte => u8(byte)).filter(b => b != bytes[at] and b != '\n')
    bytes[at] = others[rng.below(others.size)]
  }

  bytes
}

// Returns the id of the commit on a line of a copy's log, as a transcript spells it.
pub fn id_on(line: Str, copy_names: [Text]) -> Text {
  "{copy_names[number_after(`"origin":`, line)]}:{number_after(`"number":`, line)}"
}

fn number_after(label: Str, line: Str) -> Int {
  (_, some(rest)) = line.cut_text(label) else panic("{line} has no {label}")
  rest[..rest.skip(0, ascii_set("0123456789"))].to_int() else panic("{label} isn't a number")
}
