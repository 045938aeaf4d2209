// A puzzle as a link, such as https://example.com/#night=SEALBODY. The body is the puzzle's bytes
// in base64, and the seal is the body's length and checksum. A browser sends no server a fragment.
import bytes
import codec
import crc
import ./puzzle { Puzzle }

pub const longest = 4000

const label = "night="
const seal_size = 8

// What an address turns out to hold.
pub type Contents = nothing | damage | night(Puzzle)

// In these, `page` is the page's address, with no query or fragment.

pub fn to(page: Str, puzzle: Puzzle) -> Text? {
  claim if result is some(link) {
    link.size <= 4000 and link == "{page}#{fragment_for(puzzle)}"
  }

  address = "{page}#{fragment_for(puzzle)}"
  if address.size <= longest { address } else { none }
}

fn fragment_for(puzzle: Puzzle) -> Text {
  body = codec.base64_url(bytes.encode(puzzle))
  "{label}{seal(body)}{body}"
}

pub fn open(page: Str, fragment: [u8]) -> Contents {
  // No link gets past a limit. The rest of them are in Puzzle's types.
  claim if result is :night(puzzle) {
    page.size + 1 + fragment.size <= 4000
      and puzzle.close_winds() is none
      and 2 <= puzzle.winds.size <= 4
      and every wind in puzzle.winds { 1 <= wind.seconds <= 10 }
  }

  // Whatever begins with "night", in small letters or capitals, is played or called damaged.
  claim if fragment.size >= 5
      and every k in 0..5 { fragment[k] == "night"[k] or fragment[k] == "NIGHT"[k] } {
    result is not :nothing
  }

  if not is_meant_as_a_night(fragment) { return :nothing }
  if page.size + 1 + fragment.size > longest { return :damage }
  sealed = fragment.strip_prefix(label) else return :damage
  if not is_intact(sealed) { return :damage }
  data = codec.from_base64_exact(sealed[seal_size..], codec.base64_url_safe) else return :damage
  puzzle = bytes.try_decode<Puzzle>(data) else return :damage
  if puzzle.close_winds() is none { :night(puzzle) } else { :damage }
}

// A slip in the label's first word leaves the rest intact, a character or so from where it should
// be.
fn is_meant_as_a_night(fragment: [u8]) -> Bool {
  if fragment.is_empty() { return false }
  if fragment.lower_ascii().starts_with("night") or label.starts_with(fragment) { return true }
  for at in 0..min(label.size + 2, fragment.size) {
    if is_intact(fragment[at..]) { return true }
  }

  false
}

fn is_intact(sealed: [u8]) -> Bool {
  sealed.size >= seal_size and sealed[..seal_size] == seal(sealed[seal_size..]).bytes
}

fn seal(body: [u8]) -> Text {
  var summary = List<u8>()
  summary.put_be16(u16.wrap(body.size))
  summary.put_be32(crc.crc32(0, body))
  codec.base64_url(summary)
}

// A link opens as just the puzzle that it was made from.
pub proof fn reads_back(page: Str, puzzle: Puzzle) {
  require to(page, puzzle) is not none and puzzle.close_winds() is none
  claim open(page, fragment_for(puzzle)) is :night(opened) and identical(opened, puzzle)

  codec.base64_round_trip(bytes.encode(puzzle), codec.base64_url_safe)
}

// One that's cut short anywhere after its # is damaged.
pub proof fn shows_a_cut(page: Str, fragment: [u8], size: Size) {
  require open(page, fragment) is :night(_) and 0 < size < fragment.size
  claim open(page, fragment[..size]) is :damage
}

// So is one with any one character changed after its #.
pub proof fn shows_a_slip(page: Str, fragment: [u8], slipped: [u8], at: Size, typed: u8) {
  require open(page, fragment) is :night(_) and at < fragment.size and typed != fragment[at]
  require slipped == fragment.with_item_at(at, typed)
  claim open(page, slipped) is :damage

  // A slip in the label leaves the rest intact, and one in the body changes its checksum.
  start = label.size + seal_size
  (body, slipped_body) = (fragment[start..], slipped[start..])
  if at < label.size {
    prove slipped[label.size..] == fragment[label.size..]
  } else if at >= start {
    crc.crc32_shows_change(0, body, at - start, typed)
    prove seal(slipped_body) != seal(body)
    prove not is_intact(slipped[label.size..])
  }
}
