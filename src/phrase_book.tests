import ./clauses
import ./meaning
import ./words

test "every sentence in the book is a clause that she understands, with nothing to correct" {
  for example in pages.flat_map(page => page.sentences) {
    said = clauses.read(example.spanish)
    expect said.size == example.spanish.split('.').count()
    for clause in said {
      _ = meaning.instruction(clause)
      expect clause.slips == []
    }
  }
}

test "she knows every word in the book" {
  for listed in pages.flat_map(page => page.words) {
    expect words.split(listed.spanish)
      .all(word => word.meaning != :unknown and word.typed == word.spelling)
  }
}
