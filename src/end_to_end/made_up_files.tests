// The few places, names and contents that generated sites are made of, so that they often overlap.
import ../main { sample_page }

pub table Place | path: Str {
  top           | ""
  tour          | "tour/"
  deep          | "tour/a.fan.d/"
  hidden        | "tour/.old/"
}

pub table Name | text: Str  | is_page: Bool {
  page         | "a.fan"    | true
  capitals     | "B.FAN"    | true
  draft        | ".a.fan"   | true
  picture      | "tour.gif" | false
}

pub table Contents | text: Str                    | is_original: Bool {
  empty            | ""                           | false
  words            | "a  b\n"                     | true
  tight            | "a b"                        | false
  sections         | sample_page                  | true
  broken           | "a\n<!x"                     | true
  unfinished       | "<pre>"                      | true
  one_spare        | "a b\n"                      | true
  same_size        | "a\tb"                       | false
  credited         | "<style>/*! a  b */</style>" | false
}

pub fn path_of(place: Place, name: Name) -> Text { place.path + name.text }

pub fn is_hidden(place: Place, name: Name) -> Bool { place is :hidden or name is :draft }
