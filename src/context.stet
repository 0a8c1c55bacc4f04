// What the reader keeps in mind from the phrases so far, which can change how the next is read.
part of phrases

// Each field but the first has a function below, which says how a phrase changes it and why.
type Context {
  previous: Part = :link(:stop),
  topic: Noun,
  verb: Verb? = none,
  is_in_be_clause: Bool = false,
  has_subject: Bool = false,
  awaited: Subject? = none,
}

type Subject = bakery | any_building

// Returns the context once those words have been read as that part.
fn Context.after(self, part: Part, said: [Word]) -> Context {
  Context {
    previous: part,
    topic: @topic_after(part, said[said.size - 1]),
    verb: @verb_after(part),
    is_in_be_clause: @is_in_be_clause_after(part),
    has_subject: @has_subject_after(part),
    awaited: @awaited_after(part, said[0]),
  }
}

// The last noun that was named, even in a description. In "pasa el café y sigue hasta el
// siguiente", it makes "el siguiente" a café.
fn Context.topic_after(self, part: Part, last: Word) -> Noun {
  match (part, last.meaning) {
    (:mention(mention), _) => mention.noun else :street
    (:description(_), :noun(landmark)) => landmark
    else => @topic
  }
}

// The last verb since a link. It tells "sigue derecho", which is straight on, from "gira derecho",
// which may not be.
fn Context.verb_after(self, part: Part) -> Verb? {
  match part {
    :verb(verb) => verb
    :link(_) => none
    else => @verb
  }
}

// An "está" clause may go on past a "y" or an aside. So in "está a la derecha y al final la calle",
// "la calle" only lacks its "de".
fn Context.is_in_be_clause_after(self, part: Part) -> Bool {
  match part {
    :verb(verb) => verb is :be
    :link(:stop | :then) => false
    else => @is_in_be_clause
  }
}

// Whether a building stands in front of a verb that's yet to come, as in "la escuela, a la
// izquierda, está…". The phrase behind a verb is that verb's own, so the search starts again there.
fn Context.has_subject_after(self, part: Part) -> Bool {
  if @previous is :verb(_) or part is :link(:stop | :y | :then) { return false }
  @has_subject or part.is_bare_building()
}

// Which building may still turn up as the subject of an "está" or "verás" that has none. Behind
// "enfrente", such a building isn't a landmark that lacks its "de".
fn Context.awaited_after(self, part: Part, first: Word) -> Subject? {
  is_right_after_subject = @previous.is_bare_building() and @verb is none
  match part {
    // "Estás enfrente la panadería" is about her.
    :verb(:be) if first.means_you_are() => none
    // In "verás enfrente el museo", the museum is what she'll see.
    :verb(:be) if first.means_you_will_see() and not is_right_after_subject => :any_building
    // "Está enfrente la panadería" is about the bakery, and so is "está enfrente la escuela".
    :verb(:be) if not @has_subject => :bakery
    // The wait ends with the clause, or with the subject.
    :verb(_) | :link(:stop | :then) => none
    _ if part.is_bare_building() => none
    else => @awaited
  }
}
