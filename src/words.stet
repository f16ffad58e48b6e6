// Finds the words in text that's spelled as the stones would write it, in capitals.

// A word is a run of these.
pub fn is_in_word(letter: Char) -> Bool { letter is 'A'..='Z' | '0'..='9' }

pub fn has_words(text: Str) -> Bool { text.char_list().any(is_in_word) }

// The words alone, with one space between them.
pub fn bare_words(text: Str) -> Text {
  var spaced = ""
  for letter in text.chars {
    spaced.push_char(if is_in_word(letter) { letter } else { ' ' })
  }

  spaced.words().list().join(" ")
}

// Whether the text has this phrase, set apart by spaces.
pub fn mentions(text: Str, phrase: Str) -> Bool { " {text} ".contains(" {phrase} ") }

// Words are run together, so "puffer fish" is a pufferfish, but only whole ones, so "a bowl" isn't
// an owl. Punctuation is ignored, unless it's all that the answer has.
pub fn gives_answer(said: Str, answer: Str) -> Bool {
  letters = bare_words(answer).replace(" ", "")
  if letters.is_empty() { return mentions(said, answer) }

  bare = bare_words(said)
  words = bare.words().list()
  for first in 0..words.size {
    var rest = letters[..]
    for word in words[first..] {
      rest = rest.strip_prefix(word) else break
      if rest.is_empty() { return true }
    }
  }

  false
}
