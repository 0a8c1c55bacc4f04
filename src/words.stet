// The Spanish words that the visitor knows, and splitting a line into them.
import text_search
import unicode
import ./geometry { Side }
import ./sight { Count }
import ./slips { Slip }
import ./town { Building, Gender }

pub type Verb = go | turn | turn_around | cross | pass | be
pub type Preposition = to | until | at | along | before | after
pub type Noun = street | corner | end | light | building(Building)
pub type Rank = nth(Count) | this | next | last
pub type Unit = blocks | streets | unstated

// A word or mark that comes between clauses. All but a `stop` may also stand inside one.
pub type Link =
  | stop  // a period, or any other mark but a comma
  | y
  | aside  // "ahora" or "entonces"
  | then   // "luego", "finalmente" and the like

pub type Meaning =
  | verb(Verb)
  | misconjugated(Verb, command: Text)
  | preposition(Preposition)
  | noun(Noun)
  | unit(Unit)
  | number(Count)
  | ordinal(Rank, stem: Text)
  | side(Side)
  | answer(Bool)
  | emphasis  // She knows this only after a "sí" that she asked for.
  | here
  | there
  | link(Link)
  | comma
  | courtesy
  | particle  // This means something only as part of a phrase.
  | unknown

// `typed` is in lower case, and `spelling` is the word that it was taken for.
pub data Word { typed: Text, spelling: Text, meaning: Meaning }

// This counts as one word.
pub const por_ultimo = "por último"

// Returns what's wrong with how it was typed. In "por último", only the second word gets a tip.
pub fn Word.slip(self) -> Slip? {
  if @typed == @spelling { return none }
  (typed, spelling) = (last_word(@typed), last_word(@spelling))
  if typed == spelling { return none }
  is_accent = text_search.fold(typed) == text_search.fold(spelling)
  if is_accent { :accent(spelling) } else { :spelling(spelling) }
}

fn last_word(text: Str) -> Str { text.cut_last(' ').1 else text }

// She may have taken it for a typo, so its spelling doesn't always show this.
pub fn Word.means_you_are(self) -> Bool {
  @spelling == "estás" or text_search.fold(@typed) is "estaras" | "quedas"
}

pub fn Word.means_you_will_see(self) -> Bool { @spelling is "verás" | "verá" }

pub fn Noun.gender(self) -> Gender {
  match self {
    :street | :corner => :feminine
    :end | :light => :masculine
    :building(building) => building.gender
  }
}

pub fn Noun.spanish(self) -> Text {
  match self {
    :street => "calle"
    :corner => "esquina"
    :end => "final"
    :light => "semáforo"
    :building(building) => building.spanish
  }
}

pub table side_name(side: Side) -> Str {
  :left  => "izquierda"
  :right => "derecha"
}

// Each verb's commands, with the one for tú first, and then forms that learners use by mistake.
const verbs: List<(Verb, Text, Text)> = [
  (:go, "sigue siga", "seguir sigues sigo sigas segue"),
  (:go, "camina camine", "caminar caminas camino camines"),
  (:go, "continúa continúe", "continuar continúas continúo"),
  (:go, "avanza avance", "avanzar avanzas avanzo"),
  (:go, "anda ande", "andar andas"),
  (:go, "ve vaya", "ir va vas voy vayas"),
  (:turn, "gira gire", "girar giras giro gires"),
  (:turn, "dobla doble", "doblar doblas doblo dobles"),
  (:turn, "tuerce tuerza", "torcer tuerces torce"),
  (:turn, "voltea voltee", "voltear volteas"),
  (:turn, "toma tome", "tomar tomas tomo tomes"),
  (:turn, "coge coja", "coger coges"),
  (:turn_around, "da date dese", "dar das"),
  (:cross, "cruza cruce", "cruzar cruzas cruzo cruces"),
  (:pass, "pasa pase", "pasar pasas paso pases"),
  (:be, "está queda estará verás verá", "es estar estás ser"),
]

const numbers = [
  "una un uno", "dos", "tres", "cuatro", "cinco", "seis", "siete", "ocho", "nueve", "diez",
]

// Returns the number as it's said before a feminine noun.
pub fn number_name(count: Count) -> Text {
  if numbers.get(count - 1) is some(spellings) { spellings.cut(' ').0 } else { "{count}" }
}

const ordinal_stems: List<(Rank, Text)> = [
  (:nth(1), "primer"),
  (:nth(2), "segund"),
  (:nth(3), "tercer"),
  (:nth(4), "cuart"),
  (:nth(5), "quint"),
  (:nth(6), "sext"),
  (:next, "próxim"),
  (:last, "últim"),
]

const other_words: List<(Meaning, Text)> = [
  (:preposition(:to), "a al"),
  (:preposition(:until), "hasta"),
  (:preposition(:at), "en"),
  (:preposition(:along), "por"),
  (:preposition(:before), "antes"),
  (:preposition(:after), "después"),
  (:noun(:street), "calle"),
  (:noun(:corner), "esquina"),
  (:noun(:end), "final fondo"),
  (:noun(:light), "semáforo"),
  (:unit(:blocks), "cuadra cuadras manzana manzanas bloque bloques"),
  (:unit(:streets), "calles"),
  (:ordinal(:next, "siguiente"), "siguiente"),
  (:side(:left), "izquierda izquierdo"),
  (:side(:right), "derecha"),
  (:answer(true), "sí"),
  (:answer(false), "no"),
  (:emphasis, "también claro"),
  (:here, "aquí acá"),
  (:there, "ahí allí allá"),
  (:link(:stop), ". ; : ! ¡ ? ¿ …"),
  (:link(:y), "y"),
  (:link(:aside), "ahora entonces"),
  (:link(:then), "luego finalmente"),
  (:comma, ","),
  (:courtesy, "hola gracias perdón señora usted bueno pues vale"),
  (:particle, "el la los las de del tu su mano hacia más favor llegar"),
  (:particle, "todo recto recta derecho adelante delante frente media medio vuelta"),
  (:particle, "enfrente lado junto entre que"),
]

data Entry { spelling: Text, meaning: Meaning }

// The keys have no accents.
const lexicon: Map<Text, Entry> = build_lexicon()

fn build_lexicon() -> Map<Text, Entry> {
  var entries = Map<Text, Entry>()
  for (verb, commands, mistakes) in verbs {
    define(edit entries, commands, :verb(verb))
    define(edit entries, mistakes, :misconjugated(verb, commands.cut(' ').0))
  }

  for (rank, stem) in ordinal_stems {
    define(edit entries, "{stem}a {stem}o {ordinal_before(:masculine, stem)}", :ordinal(rank, stem))
  }

  for index, spellings in numbers { define(edit entries, spellings, :number(index + 1)) }
  for building in Building.all {
    define(edit entries, building.spanish, :noun(:building(building)))
  }

  for (meaning, spellings) in other_words { define(edit entries, spellings, meaning) }
  entries
}

fn define(edit entries: Map<Text, Entry>, spellings: Str, meaning: Meaning) {
  for spelling in spellings.words() {
    entries[text_search.fold(spelling)] = Entry { spelling, meaning }
  }
}

// Returns the form that an ordinal takes in front of a noun.
pub fn ordinal_before(gender: Gender, stem: Str) -> Text {
  if gender is :masculine and stem is "primer" | "tercer" {
    stem
  } else {
    ordinal_alone(gender, stem)
  }
}

pub fn ordinal_alone(gender: Gender, stem: Str) -> Text {
  match (stem, gender) {
    ("siguiente", _) => stem
    (_, :masculine) => "{stem}o"
    (_, :feminine) => "{stem}a"
  }
}

pub fn split(line: Str) -> List<Word> {
  chars = unicode.nfc(unicode.lower(line)).char_list()
  var spaced = ""
  for index, char in chars {
    // "1.5" stays one word, so that she doesn't walk one block and then five.
    is_in_number =
      0 < index < chars.size - 1 and chars[index - 1].is_digit() and chars[index + 1].is_digit()
    match char {
      '.' | ',' | ';' | ':' | '!' | '¡' | '?' | '¿' | '…' if not is_in_number =>
        spaced.add(" {char} ")
      '"' | '«' | '»' | '“' | '”' => spaced.add(" ")
      // A pasted line may end a clause, or only wrap.
      '\n' | '\r' => spaced.add(" , ")
      else => spaced.push_char(char)
    }
  }

  alone = unicode.words(spaced).map(typed => recognize(typed))
  var found = List<Word>(), index = 0
  while index < alone.size {
    upcoming = alone[index..]
    if means_finally(upcoming) {
      typed = "{upcoming[0].typed} {upcoming[1].typed}"
      found.push(Word { typed, spelling: por_ultimo, meaning: :link(:then) })
      index += 2
    } else {
      found.push(in_context(found, upcoming))
      index += 1
    }
  }

  found
}

// Returns the first of the upcoming words, as the words around it show that it was meant.
fn in_context(earlier: [Word], upcoming: [Word]) -> Word {
  word = upcoming[0]
  if means_this_one(earlier, upcoming) {
    return Word { ..word, spelling: "esta", meaning: :particle }
  }

  if joins_landmarks(earlier, upcoming) { return Word { ..word, meaning: :particle } }
  Entry { spelling, meaning } = homograph(upcoming.first_items(3)) else return word
  Word { ..word, spelling, meaning }
}

// The "y" in "entre el banco y el museo" ends no clause, even if she can't use what it joins.
fn joins_landmarks(earlier: [Word], upcoming: [Word]) -> Bool {
  if upcoming[0].spelling != "y" { return false }
  opener = earlier.last_where(word => word.spelling is "entre" | "y" or starts_anew(word))
  opener?.spelling == "entre" and upcoming.get(1) is some(next) and not starts_anew(next)
}

fn starts_anew(word: Word) -> Bool {
  word.meaning is :link(_) | :verb(_) | :misconjugated(_, _) | :preposition(:after)
}

// "Por último" joins clauses, unless a noun follows. A typo that's as close to "último" as to
// "última" is taken for the one that needs no article.
fn means_finally(upcoming: [Word]) -> Bool {
  [first, second, ..] = upcoming else return false
  first.spelling == "por"
    and second.meaning is :ordinal(:last, _)
    and not second.typed.has('a')
    and upcoming.get(2)?.meaning is not some(:noun(_) | :unit(_))
}

// In "toma esta a la derecha", the second word is a street, and lacks no accent.
fn means_this_one(earlier: [Word], upcoming: [Word]) -> Bool {
  previous = earlier.last() else return false
  previous.meaning is :verb(:turn) | :misconjugated(:turn, _) | :preposition(:at | :along)
    and upcoming[0].typed == "esta"
    and upcoming.get(1)?.meaning is not some(:noun(_) | :ordinal(_, _))
}

// Only an accent tells "esta" from "está", or "dé" from "de". Learners often leave it out, so this
// goes by the words that follow.
fn homograph(upcoming: [Word]) -> Entry? {
  match upcoming.map(word => word.spelling) {
    ["está", "calle" | "esquina", ..] => Entry { spelling: "esta", meaning: :particle }
    ["de", "media" | "vuelta", ..] | ["de", "la", "vuelta"] => Entry {
      spelling: "dé",
      meaning: :verb(:turn_around),
    }
    else => none
  }
}

fn recognize(typed: Str) -> Word {
  if typed.to_int() is some(number) and number >= 1 {
    return Word { typed, spelling: typed, meaning: :number(number) }
  }

  key = text_search.fold(typed)
  if lexicon.get(key) is some(entry) {
    return Word { typed, spelling: entry.spelling, meaning: entry.meaning }
  }

  guess = mistyped_entry(key) else Entry { spelling: typed, meaning: :unknown }
  Word { typed, spelling: guess.spelling, meaning: guess.meaning }
}

// A shorter word is too often one letter from a real one that she doesn't know, as "pasa" is from
// "casa".
const min_mistyped_size = 5

// These are real words too, and not typos. They have no accents.
const look_alikes =
  "porque hora ante cuanto cuanta mirar miras mires pagar parar paras pares pasear "
    + "justo punto entra entro veas seras"

// A typo is forgiven only if every word that it could be has the same meaning.
fn mistyped_entry(key: Str) -> Entry? {
  if look_alikes.words().has(key) { return none }
  var found: Entry? = none
  for known, entry in lexicon {
    if known.size < min_mistyped_size or not is_one_typo_apart(key, known) { continue }
    match found {
      none => found = entry
      some(earlier) => if earlier.meaning != entry.meaning { return none }
    }
  }

  found
}

// A typo adds, drops or changes a letter, or swaps two.
fn is_one_typo_apart(a: [u8], b: [u8]) -> Bool {
  if a.size > b.size { return is_one_typo_apart(b, a) }
  var same = 0
  while same < a.size and a[same] == b[same] { same += 1 }
  (short, long) = (a[same..], b[same..])
  if long.is_empty() { return false }
  if short.size < long.size { return short == long[1..] }
  short[1..] == long[1..]
    or (short[0] == long[1] and short[1] == long[0] and short[2..] == long[2..])
}
