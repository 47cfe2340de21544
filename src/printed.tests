// Reads numbers back from what the program prints.

fn after(text: Str, words: Str) -> Text {
  text.cut_text(words).1 else panic("those words weren't printed")
}

fn first_word(text: Str) -> Text { text.words().first() else panic("nothing was printed there") }

fn figure(text: Str) -> F64 { first_word(text).to_float() else panic("it isn't a number") }

// Reads a length of cord, such as "1.9 m", from the start of the text. It's in millimetres.
pub fn length(text: Str) -> Int {
  metres = figure(text)
  expect text.starts_with("{metres.to_fixed(1)} m")
  (metres * 1000.0).round().to_int() else panic("it's too long for a cord")
}

pub fn word_after(text: Str, words: Str) -> Text { first_word(after(text, words)) }

pub fn figure_after(text: Str, words: Str) -> F64 { figure(after(text, words)) }

pub fn length_after(text: Str, words: Str) -> Int { length(after(text, words)) }
