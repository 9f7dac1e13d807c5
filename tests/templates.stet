// Builds large inputs from small pieces.

// Joins `count` copies of the template with commas. In each, THIS is the copy's number, from 0, and
// NEXT is the one after.
pub fn repeated(count: Size, template: Str) -> Text {
  List
    .filled_by(count, at => template.replace("THIS", "{at}").replace("NEXT", "{at + 1}"))
    .join(",")
}

// Puts those copies in place of the frame's LIST, and their count in place of its COUNT.
pub fn with_list(frame: Str, count: Size, template: Str) -> Text {
  frame.replace("COUNT", "{count}").replace("LIST", repeated(count, template))
}

pub fn wrapped(depth: Size, opening: Str, core: Str, closing: Str) -> Text {
  opening.repeat(depth) + core + closing.repeat(depth)
}
