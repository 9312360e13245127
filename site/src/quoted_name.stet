// An heir's or a belonging's name, inside a sentence.

// The executor chose each name, so it's set apart, and can't reword or reverse its sentence.
pub view QuotedName(text: Str) { <b><bdi>{text}</bdi></b> }
