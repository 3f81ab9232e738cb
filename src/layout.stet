// How README.md says that notes are laid out, as terms for the claims about reading them.

pub spec fn is_blank(byte: u8) -> Bool { byte is ' ' | '\t' }

pub spec fn is_line_break(byte: u8) -> Bool { byte is '\r' | '\n' }

pub spec fn ends_word(byte: u8) -> Bool { is_blank(byte) or is_line_break(byte) or byte == ';' }

pub spec fn is_word(bytes: [u8]) -> Bool {
  bytes.size > 0 and every byte in bytes { not ends_word(byte) }
}

pub spec fn is_gap(bytes: [u8]) -> Bool {
  bytes.size > 0 and every byte in bytes { is_blank(byte) }
}

pub spec fn is_on_one_line(bytes: [u8]) -> Bool {
  every byte in bytes { not is_line_break(byte) }
}

// Where a reader is, if it starts outside a comment and passes over some bytes.
pub spec type Place = between_words | in_comment | past_a_word

pub spec fn place_after(bytes: [u8]) -> Place {
  byte = bytes.last() else return :between_words
  match place_after(bytes[..bytes.size - 1]) {
    :past_a_word => :past_a_word
    :in_comment => if is_line_break(byte) { :between_words } else { :in_comment }
    :between_words => {
      if byte == ';' {
        :in_comment
      } else if ends_word(byte) {
        :between_words
      } else {
        :past_a_word
      }
    }
  }
}

// Whether there are only blanks, line breaks and comments.
pub spec fn has_no_words(bytes: [u8]) -> Bool { place_after(bytes) != :past_a_word }

// Whether these bytes lead from the last word of one line to the first word of a later one.
pub spec fn leads_to_next_line(bytes: [u8]) -> Bool {
  place_after(bytes) == :between_words and not is_on_one_line(bytes)
}

// Whether the first word is `*cave`, and the word after these bytes would be the second.
pub spec fn is_heading(bytes: [u8]) -> Bool {
  start = if "\u{feff}".bytes.is_prefix_of(bytes) { 3 } else { 0 }
  any at in start..bytes.size - 5 {
    place_after(bytes[start..at]) == :between_words
      and bytes[at..at + 5] == "*cave".bytes
      and is_gap(bytes[at + 5..])
  }
}

// Whether the first line that has any words begins with `*cave`, and then this word.
pub spec fn names_cave(text: [u8], cave: [u8]) -> Bool {
  is_word(cave) and any at in 0..=text.size - cave.size {
    end = at + cave.size
    is_heading(text[..at]) and text[at..end] == cave and (end == text.size or ends_word(text[end]))
  }
}
