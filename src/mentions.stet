// Phrases that name somewhere, such as "hasta el segundo semáforo", and their agreement.
part of phrases

// The noun may be left out, as in "la segunda a la derecha", or in the answer "después".
pub data Mention {
  preposition: Preposition? = none,
  rank: Rank? = none,
  noun: Noun? = none,
  which: Description? = none,  // what follows "que está"
}

// How a mention starts. The `joiner` comes between its head and the article, and contracts with
// "el".
data Opening { head: Text, joiner: Text = "", preposition: Preposition? }

const openings: List<Opening> = [
  Opening { head: "al llegar", joiner: "a", preposition: :at },
  Opening { head: "hasta llegar", joiner: "a", preposition: :until },
  Opening { head: "antes", joiner: "de", preposition: :before },
  Opening { head: "después", joiner: "de", preposition: :after },
  Opening { head: "hasta", preposition: :until },
  Opening { head: "hacia", preposition: :to },
  Opening { head: "en", preposition: :at },
  Opening { head: "por", preposition: :along },
]

fn Reader.opening(self) -> Opening {
  openings.first_where(opening => @spelling(0, opening.head.words().count()) == opening.head) else {
    if @spelling(0) is "a" | "al" {
      Opening { head: "", joiner: "a", preposition: :to }
    } else {
      Opening { head: "", preposition: none }
    }
  }
}

// Returns how many words the joiner and the article were typed as, rightly or not.
fn Reader.article_size(self, offset: Size) -> Size {
  joiner_size = if @spelling(offset) is "a" | "de" { 1 } else { 0 }
  joiner_size
    + if @spelling(offset + joiner_size) is "el" | "la" | "al" | "del" | "esta" { 1 } else { 0 }
}

type Article = el | la | esta

// Returns the article that was typed there, behind any joiner or contracted with one.
fn Reader.article(self, offset: Size) -> Article? {
  size = @article_size(offset)
  if size == 0 { return none }
  match @spelling(offset + size - 1) {
    "el" | "al" | "del" => :el
    "la" => :la
    "esta" => :esta
    else => none
  }
}

fn Reader.read_mention(edit self) -> Part? {
  if @spelling(0) is "de" | "del" { return none }
  opening = @opening()
  head_size = opening.head.words().count()
  article_size = @article_size(head_size)
  article = @article(head_size)
  var size = head_size + article_size, mention = Mention { preposition: opening.preposition }
  if article == :esta { mention.rank = :this }
  if @meaning(size) is :ordinal(rank, _) {
    mention.rank = rank
    size += 1
  }

  if @meaning(size) is :noun(noun) {
    mention.noun = noun
    size += 1
  }

  if mention.preposition == :after and @spelling(1) is not "de" | "del" {
    match @sense_without_de(mention, size) {
      :after => {}
      :then => return none
      :either => {
        @accept()
        return :stray
      }
    }
  }

  if @read_the_one(opening) is some(cafe) { return :mention(cafe) }
  if not @is_mention(mention, size) { return none }

  has_noun = mention.noun is not none
  refers_back = not has_noun and @refers_to_topic(mention, size)
  if refers_back { mention.noun = @context.topic }

  // A short answer such as "el segundo" has no noun here to agree with.
  needs_noun = refers_back and mention.preposition is not none
  if not has_noun
      and not needs_noun
      and (mention.rank is none or @stands_alone(size, @context.previous is :link(_))) {
    @accept(size)
    @is_terse = mention.noun is none and article != :la
    return :mention(mention)
  }

  named = mention.noun else @implied
  name: Text = if has_noun { @spelling(size - 1) } else { named.spanish() }
  gender = named.gender()
  @is_terse = mention.noun is none and (article == :esta or gender is :masculine)
  @accept(head_size)
  @accept_article(article_size, opening, name, gender)
  @accept_ordinal(name, gender)
  if has_noun { @accept() } else if refers_back { @spell_out(name) }
  if mention.noun is some(:building(_)) { mention.which = @read_which() }
  if mention.noun == :end and @spelling(0, 3) is "de la calle" | "de esta calle" { @accept(3) }
  if mention.noun == :end and @context.is_in_be_clause and @spelling(0, 2) == "la calle" {
    @accept_as(2, "de la calle", :wording("al final de la calle"))
  }

  // "Sigue por esta calle" names no goal.
  is_this_street = mention
    is Mention { preposition: some(:along), rank: none | some(:this), noun: some(:street), .. }
  if is_this_street and @context.verb == :go { :straight } else { :mention(mention) }
}

// After "pasa el café", "el siguiente" is another café. A town has two of nothing else, and what
// she takes in "toma el segundo" can only be a street.
fn Reader.refers_to_topic(self, mention: Mention, size: Size) -> Bool {
  @context.topic is :light | :building(:cafe)
    and mention.rank is not none
    and not (@spelling(0, size).words().has("la") or @spelling(0, size).ends_with("a"))
    and not (@context.verb == :turn and mention.preposition is none)
}

// A correction is shown without the clause before it, so "el primero" becomes "el primer café".
fn Reader.spell_out(edit self, noun: Str) {
  :ordinal(_, stem) = @input[@position - 1].meaning else panic("an ordinal was just read")
  @wording[@wording.size - 1] = "{words.ordinal_before(:masculine, stem)} {noun}"
}

type Sense = after | then | either

// With no "de", "después" is a slip for "after", or else good Spanish for "then".
fn Reader.sense_without_de(self, mention: Mention, size: Size) -> Sense {
  // In "gira a la derecha ahora después la esquina", the aside opens no sentence.
  is_after_link = @context.previous is :link(_) and not @follows_aside()
  opens_sentence = is_after_link or @last_said() is none
  opens_clause = opens_sentence or @context.previous is :comma
  if mention.noun is none and mention.rank is none {
    // As in "gira a la derecha después dos cuadras".
    if @context.verb == :turn and not opens_clause and @meaning(1) is :number(_) { return :either }
    return if size == 1 { :after } else { :then }
  }

  if @be_at(size) is not none { return :then }
  is_landmark = mention.noun is some(:light | :building(_))

  // "Y después al hotel" sends her there, unless she has asked "¿antes o después del hotel?".
  if @spelling(1) is "a" | "al" {
    is_answer = opens_sentence and mention.noun == @implied
    return if is_landmark and (is_answer or not opens_clause) { :after } else { :then }
  }

  if is_landmark { return :after }
  if @side_follows(size) or @stands_alone(size, is_after_link) { return :then }
  if @ends_clause(size) and not opens_clause { :after } else { :either }
}

// "Después" can also mean "then", and "primero" "first of all".
fn Reader.is_mention(self, mention: Mention, size: Size) -> Bool {
  ends_sentence = @meaning(size) is :link(_)
  if mention.noun is none and mention.rank is none {
    return mention.preposition is some(:before | :after)
      and size == 1
      and (ends_sentence or @is_one_word_reply())
  }

  // She knows these only as verbs, but in "el primer camino" they're nouns.
  if mention.noun is none
      and @spelling(size) is "camino" | "giro" | "paso" | "cruce"
      and @spelling(0, size).words().any(word => word is "el" | "al" | "del") {
    return false
  }

  @spelling(0, size) != "primero"
    or @context.previous is :link(_) and ends_sentence
    or @is_one_word_reply()
}

// Says whether that many words are a whole sentence. The line's first may have polite words too.
fn Reader.stands_alone(self, size: Size, is_after_link: Bool) -> Bool {
  is_after_link and @meaning(size) is :link(_) or @last_said() is none and @ends_sentence(size)
}

// Says whether the next word is the first of the reply and stands alone, apart from commas, polite
// words and an opening yes or no, as in "no, después, por favor".
fn Reader.is_one_word_reply(self) -> Bool {
  if @last_said() is not none | some(:answer(_)) { return false }

  // In "después, entonces, gira" and "primero, por favor: gira", it only leads up to a command.
  next = @past_pause(1)
  leads_on = @meaning(next - 1) is :comma | :link(_) or @spelling(next) is ":" | "¡"
  @spelling(next) is "" | "." | ";" | "!" | "y" | "luego" or @ends_sentence(1) and not leads_on
}

// In "segundo, gira a la derecha", the ordinal counts the steps and not the streets.
fn Reader.read_step_number(edit self) -> Part? {
  is_adverb = @meaning(0) is :ordinal(:nth(_), _) and @spelling(0).ends_with("o")
  if not is_adverb or @context.previous is not :link(_) | :comma { return none }
  next = @meaning(@past_pause(if @spelling(1) == ":" { 2 } else { 1 }))
  if next is not :verb(_) | :misconjugated(_, _) { return none }
  @accept()
  :courtesy
}

fn Reader.accept_article(edit self, size: Size, opening: Opening, noun: Str, gender: Gender) {
  typed = @spelling(0, size)
  correct =
    join_article(opening.joiner, if typed.ends_with("esta") { "esta" } else { gender.article })
  has_wrong_gender = typed.ends_with(if gender is :masculine { "la" } else { "l" })
  slip: Slip = if has_wrong_gender {
    :gender(noun, gender)
  } else if typed == "{opening.joiner} el" {
    :contraction(opening.joiner)
  } else {
    :wording("{opening.head} {correct} {noun}".trim())
  }

  @accept_as(size, correct, slip)
}

fn join_article(joiner: Str, article: Str) -> Text {
  if joiner.is_empty() {
    article
  } else if article == "el" {
    "{joiner}l"
  } else {
    "{joiner} {article}"
  }
}

fn Reader.accept_ordinal(edit self, noun: Str, gender: Gender) {
  :ordinal(_, stem) = @meaning(0) else return
  if @meaning(1) is not :noun(_) {
    return @accept_as(1, words.ordinal_alone(gender, stem), :gender(noun, gender))
  }

  is_long_form = gender is :masculine and @spelling(0).ends_with("o")
  slip: Slip = if is_long_form { :short_ordinal(stem) } else { :gender(noun, gender) }
  @accept_as(1, words.ordinal_before(gender, stem), slip)
}
