// Looks at the words around the reader's position, without reading them. An offset counts words
// from there. A pause is any commas and polite words, and an aside is an "ahora" or "entonces".
part of phrases

// The end of the line reads as the end of a sentence.
fn Reader.meaning(self, offset: Size) -> Meaning {
  @input.get(@position + offset)?.meaning else :link(:stop)
}

fn Reader.spelling(self, offset: Size, size: Size = 1) -> Text {
  @input[min(@position + offset, @input.size)..].first_items(size)
    .map(word => word.spelling)
    .join(" ")
}

// Returns the first offset from `start` on that isn't a comma or a polite word.
fn Reader.past_pause(self, start: Size) -> Size {
  rest = @input[@position + start..]
  start + (rest.find_where(is_significant) else rest.size)
}

fn is_significant(word: Word) -> Bool {
  word.meaning is not :comma | :courtesy and word.spelling is not "por" | "favor"
}

// These two look past polite words, as in "dos por favor".
fn Reader.ends_sentence(self, offset: Size) -> Bool { @meaning(@past_pause(offset)) is :link(_) }

fn Reader.ends_clause(self, offset: Size) -> Bool { @ends_sentence(offset) or @has_comma(offset) }

// Says whether there's a comma before the next significant word.
fn Reader.has_comma(self, offset: Size) -> Bool {
  @input[@position + offset..@position + @past_pause(offset)].any(word => word.meaning is :comma)
}

// This leaves out punctuation, joining words and polite words.
fn Reader.last_said(self) -> Meaning? {
  @input[..@position].last_where(
    word => is_significant(word) and word.meaning is not :link(_)
  )?.meaning
}

// Returns the offset after the aside that's there, or the same offset if there's none.
fn Reader.past_aside(self, offset: Size) -> Size {
  if @meaning(offset) is :link(:aside) { offset + 1 } else { offset }
}

// If "está" or "ahora está" comes there, returns the offset of the verb.
fn Reader.be_at(self, offset: Size) -> Size? {
  verb = @past_aside(offset)
  if @meaning(verb) is :verb(:be) | :misconjugated(:be, _) { verb } else { none }
}

// Returns where a clause goes on after a verb that ends at that offset. That's past any aside, as
// in "está ahora a la derecha" or "está, entonces, a la derecha".
fn Reader.rest_after_verb(self, offset: Size) -> Size {
  aside = @past_pause(offset)
  rest = @past_aside(aside)
  if rest == aside { return offset }

  // In "gira entonces sigue" and "gira, ahora a la derecha", it may be opening another clause.
  if @meaning(@past_pause(rest)) is :link(_) | :verb(_) | :misconjugated(_, _) { return offset }
  if @has_comma(offset) and not @has_comma(rest) { offset } else { rest }
}

// Says whether an "ahora" or "entonces" was just read, with no pause in front of it.
fn Reader.follows_aside(self) -> Bool {
  @input[..@position].last_items(2) is [before, last]
    and last.meaning is :link(:aside)
    and before.meaning is not :link(_) | :comma
}
