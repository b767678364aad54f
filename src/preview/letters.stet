// The size of the preview's letters, and the room that they take.

// It's in the units that page.stet describes.
internal const letter_size = 2.2

// At least the text's width in a common font, in letter sizes. An SVG shows a run of spaces as one.
internal fn ems(text: Str) -> F64 {
  text.words()
    .list()
    .join(" ")
    .char_list()
    .sum(c => if c is ' ' | '.' | ',' | '0'..='9' | 'a'..='l' | 'n'..='v' { 0.65 } else { 1.1 })
}
