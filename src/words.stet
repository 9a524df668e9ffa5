// Where a transcript's words and letters begin and end.
import unicode
import ./marks { text_of }

// An apostrophe between letters is a part of the word, as in ng'ang'a.
pub fn is_in_word(text: [Char], at: Int) -> Bool {
  is_word_char(text.get(at))
    or (text.get(at) is some('\'' | '’')
      and is_word_char(text.get(at - 1))
      and is_word_char(text.get(at + 1)))
}

// Whether an edge just before this character would cut a word in two.
pub fn is_inside_word(text: [Char], at: Size) -> Bool {
  is_in_word(text, at - 1) and is_in_word(text, at)
}

fn is_word_char(found: Char?) -> Bool {
  found is some(char) and not char.is_space() and not unicode.is_punctuation_or_symbol(char)
}

// This is more characters than any real letter or emoji is made of.
const letter_reach = 32

// An accent that's stored as a character of its own stays with its letter.
pub fn is_between_letters(text: [Char], at: Size) -> Bool {
  if at == text.size { return true }
  before = text_of(text[..at].last_items(letter_reach))
  unicode.grapheme_count("{before}{text[at]}") > unicode.grapheme_count(before)
}
