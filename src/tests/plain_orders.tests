// Gives the same orders to her and to the plain walker.
import random
import ../puzzle { TownNumber }
import ../town { Building }
import ../visit { Visit }
import ./support/comparing { check_visit, walker_at }
import ./support/draws { pick }
import ./support/plain { Ask, Order, spanish }
import ./support/samples { all_poses, sample_town }
import ./support/visits { corrections_in, say, starting_at }

test "she obeys every order as the plain walker does, from anywhere that she could stand" {
  set_time_limit(120s)
  streets = each(sample_town(), puzzle.generate(3).streets)
  orders = plain.all_orders([:cafe, :museum, :bakery])
  for start in all_poses(streets) {
    // She never stands across a street.
    if [1, -1].all(steps => not streets.at(start.ahead(steps).spot).is_street()) { continue }
    for order in orders {
      visit = starting_at(streets, start, [spanish(order).0])
      var walker = walker_at(streets, start), ask: Ask? = none
      { walker = walker.obey(order) } catch reason { ask = reason }
      expect check_visit(visit, walker, ask) succeeds
    }
  }
}

test "she ends where the plain walker does, with slips or without" (
  number: TownNumber,
  orders: List<(Order, Bool)>,
) {
  puzzle.Puzzle { streets, start } = puzzle.generate(number)
  var walker = walker_at(streets, start)

  // An order that she asks about is then left out, so that the directions can grow long.
  var so_far = "", has_slipped = false, counts_here: Bool? = none
  for (order, slips) in orders.first_items(40) {
    (good, bad) = spanish(order)
    directions = "{so_far}{if slips { bad } else { good }}. "
    visit = starting_at(streets, start, [directions])
    expect visit.conversation.any(line => line is :correction(_, _)) == (has_slipped or slips)

    walker = walker.obey(order, counts_here) catch ask {
      check_visit(visit, walker, ask)
      continue
    }

    check_visit(visit, walker, none)
    (so_far, has_slipped, counts_here) =
      (directions, has_slipped or slips, plain.counts_after(order))
  }
}

// Returns the parts in a drawn order, each after a space or a comma, or else "y" if it isn't the
// first.
fn shuffled(edit rng: random.Rng, take parts: List<Text>) -> Text {
  rng.shuffle(edit parts)
  parts.map(part => "{pick(edit rng, [" ", ", ", " y "])}{part}").join("").trim_prefix(" y")
}

// These make her ask where she stands, and no side or description answers them as a turn or a walk.
const idle_questions = [
  "el banco está junto al banco",
  "la panadería está",
  "está derecho",
  "camina diez cuadras",
  "uf",
]

test "in any order, however they're joined, a clause's descriptions take her to the same spot" (
  number: TownNumber,
  seed: Int,
) {
  puzzle.Puzzle { streets, start } = puzzle.generate(number)
  var rng = random.new(seed)
  walker = walker_at(streets, start)
  clues = plain.all_clues(Building.all)
  for building in Building.all {
    // Most drawn descriptions would be false, so most of these are ones that she can follow alone.
    likely = clues.filter(clue => {
      (walker.obey(:describe(building, clue, [], none, [])) is _) catch ask { ask is :which_one }
    }) + [pick(edit rng, clues)]

    chosen = List.filled_by(rng.between(1, 4), _ => pick(edit rng, likely))
    sides: List<Bool?> = [none, true, false]
    for is_right in sides {
      end: plain.Walker? = walker.obey(
        :describe(building, chosen[0], chosen[1..], is_right, [])
      ) catch _ {
        none
      }

      parts = chosen.map(clue => plain.phrase_for(clue))
        + (is_right.map(each => ["a la {plain.side(each)}"]) else [])
      subject = "{building.gender.article} {building.spanish}"
      lines = [
        "{subject} está{shuffled(edit rng, parts)}",
        "{shuffled(edit rng, parts)} {pick(edit rng, ["está", ", verás"])} {subject}",
      ]

      for line in lines {
        var visit = Visit.new(streets, start)
        if idle_questions.get(rng.below(2 * idle_questions.size)) is some(unclear) {
          say(edit visit, unclear)
        }

        say(edit visit, line)
        expect (line, walker_at(streets, visit.pose)) == (line, end else walker)
        expect (visit.status.question() is some(:doubt(_))) == (end is none)
        expect corrections_in(visit) == []
      }
    }
  }
}
