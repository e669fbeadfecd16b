// The codes that name countries and islands. Each is saved in one spelling, so cards can be
// compared by them.

fn is_capitals(text: Str) -> Bool { text.bytes.all(byte => byte is 'A'..='Z') }

fn is_country(code: Str) -> Bool { code.size == 2 and is_capitals(code) }

fn is_place(code: Str) -> Bool {
  (country, rest) = code.cut('-')
  part = rest else return is_country(country)
  is_country(country)
    and 1 <= part.size <= 3
    and part.bytes.all(byte => byte is 'A'..='Z' | '0'..='9')
}

pub type Country = Text where is_country(it), "must be a code such as US"

// A country, or a part of one that keeps its own figures, in the form of ISO 3166. An airport's
// code is refused, since it would pass for somewhere outside the region and cut a trip in two.
pub type Place = Text where is_place(it), "must be a code such as BB or BQ-SA"

test is_place {
  "BB"      => true
  "BQ-SA"   => true
  "VC-06"   => true
  ""        => false
  "bb"      => false
  "BGI"     => false
  "BQ-"     => false
  "BQ-SABA" => false
  "BQ-S-"   => false
}

// UK is often written for GB.
pub fn as_saved(code: Place) -> Place {
  if code == "UK" { "GB" } else { code }
}

pub fn country_of(place: Str) -> Str { place.cut('-').0 }
