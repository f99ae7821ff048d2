// The names of a store's copies, and how commits and tokens are spelled with them.
import json { Json }
import ./token { CommitId, CopyIndex, Token }

pub const name_chars = ascii_set_where(c => c is 'a'..='z' | '0'..='9' | '-' | '_')

// The name of a copy or a session. It has no capitals, since some disks can't tell them apart.
pub type Name = Text where is_name(it), "may only have a to z, digits, - and _"

fn is_name(text: Str) -> Bool {
  not text.is_empty() and text.bytes.all(c => name_chars.has(c))
}

pub type Names = List<Name>
  where it.size > 0 and are_distinct(it), "must be one or more different names"

fn are_distinct(names: [Name]) -> Bool { Set.of(names).size == names.size }

// Tokens refer to a copy by its position here, so the list never changes.
pub data Copies { names: Names }

pub Copies is Json { is_saved = true }

pub fn Copies.index_of(self, name: Str) -> CopyIndex? { @names.find_where(known => known == name) }

pub fn Copies.id_text(self, id: CommitId) -> Text { "{@names[id.origin]}:{id.number}" }

pub fn Copies.ids_text(self, ids: [CommitId]) -> Text {
  if ids.is_empty() { "nothing" } else { ids.map(id => @id_text(id)).join(",") }
}

pub fn Copies.token_text(self, token: Token) -> Text { @ids_text(token.latest_ids()) }

test "a token is spelled as the latest commit that it has from each copy" {
  copies = Copies { names: ["east", "west", "north"] }
  var token = Token.empty()
  expect copies.token_text(token) == "nothing"

  token.include(CommitId { origin: 2, number: 1 })
  token.include(CommitId { origin: 0, number: 12 })
  expect copies.token_text(token) == "east:12,north:1"
}
