// Tells her some lines, lets her walk, and looks at what came of it.
import ../../geometry { Pose }
import ../../puzzle { TownNumber }
import ../../town { Town }
import ../../visit { Line, Visit }
import ./samples { at, between_the_cafes, sample_town }

pub fn say(edit visit: Visit, line: Str) {
  visit.tell(line)
  visit.finish_walking()
}

pub fn starting_at(streets: Town, start: Pose, lines: [Str]) -> Visit {
  var visit = Visit.new(streets, start)
  for line in lines { say(edit visit, line) }
  visit
}

// She starts between the bank and the church, facing east.
pub fn in_sample_town(lines: [Str]) -> Visit { starting_at(sample_town(), at(1, 2, :east), lines) }

pub fn in_town(number: TownNumber, lines: [Str]) -> Visit {
  puzzle.Puzzle { streets, start } = puzzle.generate(number)
  starting_at(streets, start, lines)
}

// README.md has this town's map. She starts at (1, 0), facing west.
pub fn in_town_3(lines: [Str]) -> Visit { in_town(3, lines) }

// The line finds her `between_the_cafes` in town 3.
pub fn going_east(line: Str, replies: [Str] = []) -> Visit {
  in_town_3(["Gira a la izquierda. Gira a la izquierda. {line}"[..]] + replies)
}

// In town 3, the line finds her with a café beside her, and the other café and the market ahead,
// all on her left.
pub fn going_south(line: Str, replies: [Str] = []) -> Visit {
  in_town_3(["Gira a la izquierda. {line}"[..]] + replies)
}

pub fn corrections_in(visit: Visit) -> List<Line> {
  visit.conversation.filter(line => line is :correction(_, _))
}

pub fn last_quote(visit: Visit) -> Text {
  some(:question(quote, _)) = visit.conversation.last() else panic("she didn't ask")
  quote
}

// Says whether she has found the bakery from `going_east`, without a turn.
pub fn has_arrived(visit: Visit) -> Bool {
  visit.pose == at(5, 2, :east) and visit.status == :arrived
}

pub fn check_misses(visit: Visit, pose: Pose, missing: Str) {
  expect visit.pose == pose and visit.status is :asking(_)
  expect visit.conversation.last() is some(:question(_, said))
    and said.spanish == "Por delante no veo {missing}. ¿Qué hago?"
}

pub fn check_not_understood(line: Str) {
  visit = going_east(line)
  expect visit.pose == between_the_cafes and corrections_in(visit) == []
  expect visit.status.question() is some(:not_understood | :unknown_word(_))
  expect last_quote(visit) == line
}

// She stops at the top light, and asks whether that street counts.
pub const to_the_top_light =
  "Da media vuelta. Sigue dos cuadras. Toma la primera a la derecha. Gira a la derecha."

// Returns the words without their commas, for comparing a quote with what was typed.
pub fn bare_words(text: Str) -> List<Text> { text.replace(",", " ").words().map(word => "{word}") }
