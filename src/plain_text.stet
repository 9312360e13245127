// People can put line breaks and invisible marks in a name. These give what a reader should see.
import unicode

// Puts one space for each run of spaces or control characters. It also leaves out the marks that
// would reverse the text after them.
pub fn on_one_line(text: Str) -> Text {
  kept = without(text, c => c is '\u{202a}'..='\u{202e}' | '\u{2066}'..='\u{2069}')
  unicode
    .split_where(kept, c => c.is_space() or unicode.category(c) is :control)
    .filter(word => not word.is_empty())
    .join(" ")
}

// Names have the same key if they differ only in case, in spacing or in what can't be seen.
pub fn name_key(name: Str) -> Text {
  unicode.name_key(on_one_line(without(name, unicode.is_default_ignorable)))
}

fn without(text: Str, is_unwanted: fn(Char) -> Bool) -> Text {
  unicode.split_where(text, is_unwanted).join("")
}

expect on_one_line(" Zoë\r\n\u{202e}O'Neil ") == "Zoë O'Neil"
expect name_key("Ann\u{200b}  LEE") == name_key("ann lee")
expect name_key("Ann Lee") != name_key("Annlee")
