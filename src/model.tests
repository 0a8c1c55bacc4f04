// Tests the whole path from Spanish to footsteps, against the plain walker and on drawn lines.
import random
import ./clauses
import ./meaning
import ./memory
import ./phrases
import ./puzzle { TownNumber }
import ./tests/support/comparing { check_visit, walker_at }
import ./tests/support/draws { jumble, jumble_of, pick }
import ./tests/support/plain { Ask, Order, spanish }
import ./tests/support/samples { all_poses, sample_town }
import ./tests/support/visits { corrections_in, in_town, in_town_3, last_quote, say, starting_at }
import ./town { Place }
import ./visit { Line, Visit }

test "she obeys every order as the plain walker does, from anywhere that she could stand" {
  set_time_limit(120s)
  streets = each(sample_town(), puzzle.generate(3).streets)
  orders = plain.all_orders([:cafe, :museum, :bakery])
  for start in all_poses(streets) {
    // She never stands across a street.
    if [1, -1].all(steps => not streets.at(start.ahead(steps).spot).is_street()) { continue }
    for order in orders {
      visit = starting_at(streets, start, [spanish(order).0])
      var walker = walker_at(streets, start), ask: Ask? = none
      { walker = walker.obey(order) } catch reason { ask = reason }
      expect check_visit(visit, walker, ask) succeeds
    }
  }
}

test "a beginner's order means what the good one does, and only it is corrected" {
  for order in plain.all_orders(Place.all) {
    (good, bad) = spanish(order)
    expect check_corrections(good) == 0 and check_corrections(bad) == 1
    expect meaning.instruction(clauses.read(bad)[0]) == meaning.instruction(clauses.read(good)[0])
  }
}

test "she ends where the plain walker does, with slips or without" (
  number: TownNumber,
  orders: List<(Order, Bool)>,
) {
  puzzle.Puzzle { streets, start } = puzzle.generate(number)
  var walker = walker_at(streets, start)

  // An order that she asks about is then left out, so that the directions can grow long.
  var so_far = "", has_slipped = false, counts_here: Bool? = none
  for (order, slips) in orders.first_items(40) {
    (good, bad) = spanish(order)
    directions = "{so_far}{if slips { bad } else { good }}. "
    visit = starting_at(streets, start, [directions])
    expect visit.conversation.any(line => line is :correction(_, _)) == (has_slipped or slips)

    walker = walker.obey(order, counts_here) catch ask {
      check_visit(visit, walker, ask)
      continue
    }

    check_visit(visit, walker, none)
    (so_far, has_slipped, counts_here) =
      (directions, has_slipped or slips, plain.counts_after(order))
  }
}

test "words that only put the steps in order change nothing" (orders: List<Order>) {
  in_order = [
    "primero", "segundo", "tercero", "cuarto", "luego", "después", "entonces", "ahora",
    "finalmente", "por último",
  ]

  // Each step starts with its verb.
  steps =
    orders.first_items(4).map(order => spanish(order).0.split(',').list().reversed().join(" "))
  bare = in_town_3([steps.join(". ")])
  for word in in_order {
    for joint in [". {word}, ", ". {word} ", " y {word} ", ", {word}, "] {
      visit = in_town_3([steps.join(joint)])
      expect visit.pose == bare.pose and visit.conversation[2..] == bare.conversation[2..]
    }
  }
}

// Returns how many of the line's clauses were corrected.
fn check_corrections(line: Str) -> Int {
  var corrections = 0, mentioned = memory.Memory.new()
  for typed in clauses.read(line) {
    earlier = mentioned
    if typed.named is some(named) { mentioned.note(named) }
    if typed.slips.is_empty() { continue }
    instruction = meaning.instruction(typed) catch _ { continue }
    [alone] =
      clauses.read(typed.wording, memory: earlier) else panic("{line} became several clauses")

    // These come from its neighbors.
    corrected = clauses.Clause {
      ..alone,
      counts_here: typed.counts_here,
      leads_into: typed.leads_into,
      is_somewhere_ahead: typed.is_somewhere_ahead,
    }

    meant = meaning.instruction(corrected) catch question { panic("{line} became {question}") }
    if not corrected.slips.is_empty() or meant != instruction {
      panic("{line} became {typed.wording}")
    }

    corrections += 1
  }

  corrections
}

test "a correction needs no correcting, and means what was typed" {
  var rng = random.new(1), corrections = 0
  for _ in 0..100_000 { corrections += check_corrections(jumble(edit rng)) }
  expect corrections > 1000
}

test "a correction that drops commas or takes in por último still means what was typed" {
  var rng = random.new(1), corrections = 0
  for _ in 0..10_000 {
    pieces = jumble(edit rng).words().list().first_items(2).join(", ")
    corrections += check_corrections("caminar {pieces}, recto")
    corrections += check_corrections("por ultimo, {pieces}")
  }

  expect corrections > 1000
}

test "she has a reply to any jumble of words" (number: TownNumber, seed: Int) {
  var visit = in_town(number, []), rng = random.new(seed)
  for _ in 0..200 {
    say(edit visit, jumble(edit rng))
    expect visit.conversation.last() is some(:remark(_) | :question(_, _))
    if visit.status is :arrived { return }
  }
}

fn tips_in(visit: Visit) -> Set<Text> {
  Set.of(corrections_in(visit).flat_map(line => {
    if line is :correction(_, slips) { slips.map(slip => slip.tip()) } else { [] }
  }))
}

// Inside a clause that she doesn't understand, either is quoted as it was typed.
fn with_por_ultimo(line: Line) -> Line {
  :question(quote, said) = line else return line
  :question(quote.replace("finalmente", "por último"), said)
}

test "por último works wherever finalmente does, except before a noun" (seed: Int) {
  var rng = random.new(seed)
  accent_tip: Set<Text> = Set.of(["Mind the accents: «último»."])
  for _ in 0..30 {
    (before, after) = (jumble(edit rng), jumble(edit rng))
    if after.cut(' ').0 is "cuadra" | "calle" | "calles" | "esquina" | "final" | "semáforo"
        | "banco" {
      continue
    }

    usual = in_town_3(["{before} finalmente {after}"])
    accented = in_town_3(["{before} por último {after}"])
    expect accented.pose == usual.pose
    expect accented.conversation[2..] == usual.conversation[2..].map(line => with_por_ultimo(line))

    slipped = in_town_3(["{before} por ultimo {after}"])
    expect slipped.pose == usual.pose
    expect tips_in(slipped).union(accent_tip) == tips_in(usual).union(accent_tip)
  }
}

const joints = [",", ".", "y", "después", "ahora", "entonces"]

fn bare_words(text: Str) -> List<Text> { text.replace(",", " ").words().map(word => "{word}") }

fn has_no_odd_word(piece: Str) -> Bool {
  phrases.read(piece).all(phrase => phrase.part is not :unknown(_) | :stray)
}

// Says whether the quote is a run of the line's words that holds a whole stretch. Its clause may
// run on past a comma into part of another, if the trouble isn't there.
fn is_whole_stretches(quote: Str, line: Str) -> Bool {
  padded = ". {line} . ."
  typed = padded.words().list()
  pieces = quote.split(',').list()
  for start in 1..typed.size {
    for end in start + 1..typed.size {
      if bare_words(typed[start..end].join(" ")) != bare_words(quote) { continue }
      var partial = List<Str>()
      if not joints.has(typed[start - 1]) and not typed[..start].ends_with(["por", "último"]) {
        partial.push(pieces[0])
      }

      if not joints.has(typed[end]) and not typed[end..].starts_with(["por", "último"]) {
        partial.push(pieces[pieces.size - 1])
      }

      if partial.size < pieces.size and partial.all(piece => has_no_odd_word(piece)) { return true }
    }
  }

  false
}

test "whatever she doesn't understand is quoted whole, as it was typed" (seed: Int) {
  var rng = random.new(seed)
  for middle in ["", "debes", "izqierda", "cafe", "señora", "cruce", "vas", "2"] {
    line = "{jumble(edit rng)} {middle} {jumble(edit rng)}"
    visit = in_town_3([line])
    if visit.status is :asking(_, :not_understood | :unknown_word(_))
        and not is_whole_stretches(last_quote(visit), line) {
      panic("{line} was quoted as {last_quote(visit)}")
    }
  }
}

test "a stretch with trouble in it isn't walked or corrected, and the rest of the line still is" (
  earlier: List<Order>,
  first: Order,
  second: Order,
  later: Order,
) {
  before = earlier.first_items(2).map(order => spanish(order).1).join(". ")
  after = spanish(later).1
  (one, two) = (spanish(first).1, spanish(second).1)
  (followed, corrected) = (in_town_3([before]), in_town_3(["{before}. {after}"]))
  for trouble in ["debes", "los", "después de los", "cruces"] {
    for stretch in ["{trouble} {one} {two}", "{one} {trouble} {two}", "{one} {two} {trouble}"] {
      for joint in [". ", " y ", " luego "] {
        visit = in_town_3(["{before}{joint}{stretch}{joint}{after}"])
        expect visit.pose == followed.pose and corrections_in(visit) == corrections_in(corrected)
        expect last_quote(visit)
          == if followed.status is :asking(_, _) { last_quote(followed) } else { stretch }
      }
    }
  }
}

test "good Spanish is never corrected, whether or not she understands it" {
  var lines = List<Text>()
  for verb in ["gires", "dobles", "sigas", "camines", "vayas", "cruces", "pases"] {
    for rest in ["", "aquí", "derecho", "a la derecha", "en la esquina", "antes del banco"] {
      lines.push("no {verb} {rest}")
    }
  }

  for opening in ["toma el", "gira en el", "sigue hasta el", "ve al", "gira antes del"] {
    for ordinal in ["", "primer", "segundo", "próximo", "siguiente", "último"] {
      for noun in ["camino", "giro", "paso", "cruce", "semáforo", "puente"] {
        lines.push("{opening} {ordinal} {noun}")
        lines.push("{opening} {ordinal} {noun} a la izquierda")
      }
    }
  }

  for line in lines { expect corrections_in(in_town_3([line])) == [] }
}

test "a good answer is never corrected, whatever is said around it" {
  (directions, answer) = each(
    (
      "gira a la izquierda. ve al final. da media vuelta. sigue hasta el café a la derecha",
      "el {each("primero", "segundo", "último", "siguiente")}",
    ),
    ("da media vuelta. sigue recto y gira a la derecha", "la segunda"),
  )
  reply = "{each("", "pues ", "perdón, ")}{answer}{each("", ", por favor", " a la derecha")}"
  visit = in_town_3([directions, reply])
  expect corrections_in(visit) == [] and visit.status is :listening
}

// Returns the parts in a drawn order, each after a space or a comma, or else "y" if it isn't the
// first.
fn shuffled(edit rng: random.Rng, take parts: List<Text>) -> Text {
  rng.shuffle(edit parts)
  parts.map(part => "{pick(edit rng, [" ", ", ", " y "])}{part}").join("").trim_prefix(" y")
}

// These make her ask where she stands, and no side or description answers them as a turn or a walk.
const idle_questions = [
  "el banco está junto al banco",
  "la panadería está",
  "está derecho",
  "camina diez cuadras",
  "uf",
]

test "in any order, however they're joined, a clause's descriptions take her to the same spot" (
  number: TownNumber,
  seed: Int,
) {
  puzzle.Puzzle { streets, start } = puzzle.generate(number)
  var rng = random.new(seed)
  walker = walker_at(streets, start)
  clues = plain.all_clues(Place.all)
  for place in Place.all {
    // Most drawn descriptions would be false, so most of these are ones that she can follow alone.
    likely = clues.filter(clue => {
      (walker.obey(:describe(place, clue, [], none, [])) is _) catch ask { ask is :which_one }
    }) + [pick(edit rng, clues)]

    chosen = List.filled_by(rng.between(1, 4), _ => pick(edit rng, likely))
    sides: List<Bool?> = [none, true, false]
    for is_right in sides {
      end: plain.Walker? = walker.obey(
        :describe(place, chosen[0], chosen[1..], is_right, [])
      ) catch _ {
        none
      }

      parts = chosen.map(clue => plain.phrase_for(clue))
        + (is_right.map(each => ["a la {plain.side(each)}"]) else [])
      subject = "{place.gender.article} {place.spanish}"
      lines = [
        "{subject} está{shuffled(edit rng, parts)}",
        "{shuffled(edit rng, parts)} {pick(edit rng, ["está", ", verás"])} {subject}",
      ]

      for line in lines {
        var visit = Visit.new(streets, start)
        if idle_questions.get(rng.below(2 * idle_questions.size)) is some(unclear) {
          say(edit visit, unclear)
        }

        say(edit visit, line)
        expect (line, walker_at(streets, visit.pose)) == (line, end else walker)
        expect (visit.status is :asking(_, :doubt(_))) == (end is none)
        expect corrections_in(visit) == []
      }
    }
  }
}

const place_scraps = """
  está|es|verás|gira|pasa|sigue hasta|el café|banco|la escuela|el semáforo|el segundo|que está|el que es
  enfrente|en frente|frente|al lado|lado|junto|entre|entre el café y|antes|después|de|del|a|al|el|la|y|,
  en la esquina|al final|la calle|dos cuadras|a la derecha|izquierda|derecho|aquí|por favor
  y enfrente|y al final|y a la derecha|y antes del banco|la panadería|recto|ahora|, entonces ,|estás
  """

test "a jumble of descriptions is corrected only into what it means, and is quoted as typed" {
  set_time_limit(120s)
  openings = ["", "está ", "pasa el café que está ", "pasa el museo. es ", "es junto al museo y "]
  var rng = random.new(1), corrections = 0
  asked = in_town_3([each("da media vuelta", "gira a la izquierda. ve al café", "está aquí")])
  for _ in 0..15_000 {
    rest = jumble_of(edit rng, place_scraps)
    line = "{pick(edit rng, openings)}{rest}"
    corrections += check_corrections(line)

    var visit = copy asked
    say(edit visit, line)
    if visit.status is :asking(_, :not_understood | :unknown_word(_)) {
      expect (line, bare_words(line).join(" ").contains(bare_words(last_quote(visit)).join(" ")))
        == (line, true)
    }
  }

  expect corrections > 100
}
