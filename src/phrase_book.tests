import ./clauses
import ./meaning
import ./words

test "every sentence in the book is one clause that she understands, with nothing to correct" {
  for sentence in pages.flat_map(page => page.sentences) {
    [clause] = clauses.read(sentence.spanish) else panic("{sentence.spanish} isn't one clause")
    _ = meaning.instruction(clause)
    expect clause.slips == []
  }
}

test "she knows every word in the book" {
  for listed in pages.flat_map(page => page.words) {
    expect words.split(listed.spanish)
      .all(word => word.meaning != :unknown and word.typed == word.spelling)
  }
}
