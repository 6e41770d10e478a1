// What the input files and options have in common. The ranges are far beyond any car's, and are
// only there to keep the arithmetic exact.
import json { Json }

pub type Name = Text where is_printable(it), "can't be blank or hold control characters"
pub type Version = Name

pub type Seconds = Int where 0 <= it <= 1_000_000_000
pub type PositiveSeconds = Seconds where it >= 1
pub type ImageSize = Int where 1 <= it <= 1_000_000_000_000
pub type Rate = Int where 1 <= it <= 1_000_000_000_000  // bytes each second
pub type WattHours = Int where 0 <= it <= 1_000_000_000
pub type Watts = Int where 0 <= it <= 1_000_000
pub type JoulesPerMegabyte = Int where 0 <= it <= 1_000_000  // the same as microjoules per byte

// A mistake in an input file.
pub data Invalid { why: Text }

// An option that's well formed, but doesn't suit the files.
pub data WrongOption { why: Text }

fn is_printable(text: Str) -> Bool {
  not text.is_blank() and not text.char_list().any(char => char.is_unsafe_to_print())
}

// Refuses unknown fields, so that a misspelled "gateway" can't go unnoticed.
pub fn decode<T: Json + Owned>(source: [u8]) -> T {
  json.decode_strict<T>(source) catch e { fail Invalid { why: "{e}" } }
}

// Maps each name to its position. `things` says what they name, for the message about a repeat.
pub fn positions(things: Str, names: [Text]) -> Map<Text, Size> {
  claim if succeeds {
    every position, name in names { result.get(name) == position }
  }

  claim if succeeds {
    every name, position in result { names.get(position) == name }
  }

  var found = Map<Text, Size>()
  for position, name in names {
    if found.has(name) { fail Invalid { why: "two {things} are named {name}" } }
    found[name] = position
  }

  found
}
