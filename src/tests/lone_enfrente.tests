// Which building "enfrente" or "al lado" refers to, if it has no landmark.
import random
import ../speech
import ../town { Building }
import ./support/draws { pick }
import ./support/plain
import ./support/samples { at, between_the_cafes }
import ./support/visits {
  check_misses, check_not_understood, corrections_in, going_east, going_south, has_arrived,
  last_quote,
}

test "a lone enfrente or al lado refers to the building that was just mentioned" {
  visit = going_east(
    each(
      "Sigue hasta la escuela. La panadería está enfrente.",
      "Sigue hasta la estación. Está al lado.",
      "Sigue hasta la escuela y verás la panadería en frente.",
      "Pasa el parque, sigue hasta la escuela y enfrente está la panadería.",
      "Pasa la estación. Está a la derecha y al lado y a una cuadra.",
      "La estación está enfrente del parque. Está al lado a la derecha.",
      "La estación está entre el café y el museo. Está al lado.",
      "Sigue hasta la escuela. La panadería está a la derecha. La panadería está enfrente.",
    )
  )
  expect has_arrived(visit) and visit.conversation[2..] == [:remark(speech.thanks())]
}

test "a lone enfrente may refer to an earlier line, but not to a landmark that was implied" {
  replies = ["La estación está en frente.", "La panadería está al lado, a la derecha."]
  halfway = going_east("Verás el parque a la izquierda.", replies[..1])
  expect halfway.pose == at(3, 2, :east) and halfway.status == :listening

  visit = going_east("Verás el parque a la izquierda.", replies)
  expect has_arrived(visit) and corrections_in(visit) == []
}

test "a lone enfrente looks back past clauses that name no building" {
  visit = going_east("Pasa la estación y gira a la derecha. Está enfrente.")
  expect visit.pose == at(4, 3, :south) and visit.status == :arrived
  expect has_arrived(going_east("Pasa la estación.", ["Ve al semáforo.", "Está al lado."]))
}

test "if a lone enfrente is false, she stays and names it in full" {
  visit = going_east("Sigue hasta el parque. Está enfrente.")
  check_misses(visit, at(3, 2, :east), "ninguna panadería enfrente del parque")
  expect last_quote(visit) == "está enfrente"
}

test "she doesn't understand a lone enfrente with no other building to refer to" {
  check_not_understood(
    each(
      "está enfrente",
      "esta a lado",
      "la panadería está al lado",
      "está a la derecha y enfrente",
      "está después de la estación, al lado",
      "está al lado, después de la estación",
    )
  )
  visit = going_east("Sigue hasta la escuela. La escuela está enfrente.")
  expect visit.status.question() == :not_understood
}

test "a lone enfrente passes over a landmark in its own clause, whatever their order" {
  rest = each("enfrente, al lado del museo", "al lado del museo, enfrente")
  expect has_arrived(going_east("Sigue hasta la escuela. Está {rest}."))
}

test "a slip near a lone al lado is corrected, and its landmark isn't spelled out" {
  (line, correct) = each(
    ("La panaderia es al lado.", "la panadería está al lado"),
    ("Está a el lado.", "está al lado"),
    ("Es al lado, la panadería.", "está al lado, la panadería"),
    ("Está a lado y derecha.", "está al lado y a la derecha"),
  )
  visit = going_east("Pasa la estación. {line}")
  expect has_arrived(visit)
  expect corrections_in(visit) is [:correction(wording, _)] and wording == correct
}

test "al lado derecho, a lone junto and the like are beyond her" {
  line = each(
    "está al lado derecho",
    "está al lado izquierdo",
    "está al lado de la derecha",
    "está al lado del semáforo",
    "está enfrente el segundo café",
    "está enfrente de",
    "está junto",
    "está frente",
    "está entre",
    "gira a la derecha enfrente",
    "al lado",
  )
  visit = going_east("Sigue hasta la estación.", [line])
  expect visit.pose == at(3, 2, :east) and visit.status.question() == :not_understood
  expect last_quote(visit) == line and corrections_in(visit) == []
}

test "she remembers a building from a clause that she asked about, or never got to" {
  line = each("Está al lado de la escuela.", "Gira. Pasa la escuela.")
  expect has_arrived(going_east(line, ["Está enfrente."]))
  expect has_arrived(going_east(line, ["Camina una cuadra.", "Está enfrente."]))
}

test "she remembers no building in or behind a clause that she doesn't understand" {
  nonsense = each("Está cerca del parque.", "El parque.", "Uf. Pasa el parque.")
  earlier = each("Pasa la estación.", "Pasa la estación. Gira.")
  expect has_arrived(going_east(earlier, [nonsense, "Está al lado."]))
}

test "she remembers no building from an answer that she drops" {
  expect has_arrived(going_east("Está junto a la escuela.", [
    "junto al parque. Uf.",
    "Está enfrente.",
  ]))
}

test "a lone enfrente can be a short answer" {
  reply = each("enfrente", "No, en frente, por favor", "a la derecha y enfrente")
  visit = going_east("Está al lado de la escuela.", [reply])
  expect has_arrived(visit) and corrections_in(visit) == []
}

test "a lone enfrente in an answer looks past its subject, and not at the clauses that wait" {
  line = each(
    "Verás el parque a la izquierda. La estación está a la izquierda",
    "Al lado del parque está la estación",
  )
  visit = going_east("{line}. Pasa la escuela y gira a la derecha.", ["enfrente"])
  expect visit.pose == at(6, 3, :south) and visit.status == :arrived
}

test "she remembers a building that an earlier answer named" {
  replies = ["al lado de la escuela", "a la izquierda", "uf, el museo", "enfrente"]
  expect has_arrived(going_east("Está enfrente del parque.", replies))
}

test "she remembers an answer's building for the clause right after it" {
  expect has_arrived(going_east("Está al final.", ["después de la estación. Está al lado."]))

  // The answer's own building is the one that she asked about.
  answer = each("enfrente del parque", "antes del museo")
  expect has_arrived(going_east("La estación está al final.", ["{answer}. Está al lado."]))
}

test "the clauses that wait keep their landmarks, and their buildings then count as the latest" {
  line = "La estación está a la izquierda."
  expect has_arrived(going_east("{line} Está al lado.", ["enfrente del parque"]))
  expect has_arrived(going_east("{line} Pasa la estación.", [
    "enfrente del parque",
    "Está al lado.",
  ]))
}

test "an answer of enfrente with no building to refer to leaves her question open" {
  visit = going_east("Está a la izquierda.", ["enfrente"])
  expect visit.status == going_east("Está a la izquierda.").status
  expect visit.conversation.last() == :question("enfrente", speech.asking(:not_understood))
}

test "a lone al lado can follow que está, in a clause or in answer to which café" {
  market = "El mercado está a la derecha."
  replies = each<List<Str>>(
    ["Pasa el café que está al lado y gira a la izquierda."],
    ["Gira a la izquierda después del café, que queda al lado."],
    ["Sigue hasta el café. Gira a la izquierda.", "el que está al lado"],
  )
  visit = going_south(market, replies)
  expect visit.pose == at(1, 6, :east) and visit.status == :listening
  expect corrections_in(visit) == []

  opposite = going_south(market, ["Pasa el café que está enfrente."])
  check_misses(opposite, at(0, 1, :south), "ningún café enfrente del mercado")
}

test "que está al lado needs a building to refer to, and picks out no landmark" {
  check_not_understood(each("pasa el café que está al lado", "el café que está enfrente está aquí"))
  visit =
    going_east("Verás el parque a la izquierda. Está después de la estación que está enfrente.")
  expect visit.status.question() == :not_understood
}

test "the bakery right after a lone enfrente is the subject, unless there's another" {
  visit = going_east(
    "Sigue hasta la escuela{each(".", ",", " y", ". Junto al museo")} verás enfrente la panadería."
  )
  expect has_arrived(visit) and corrections_in(visit) == []

  slipped = going_east(
    each(
      "La escuela{each("", ", a la izquierda,")} está enfrente la panadería.",
      "Está enfrente la panadería la escuela.",
    )
  )
  expect has_arrived(slipped) and corrections_in(slipped).size == 1
}

test "a lone al lado prefers a clause's own building to those in its descriptions" {
  line =
    each("Pasa la estación que está enfrente del parque.", "La estación está enfrente del parque.")
  expect has_arrived(going_east("{line} Está al lado."))

  // The bakery is that clause's own, though it's only implied.
  museum = going_east("Está enfrente de la escuela. El museo está al lado.")
  expect museum.pose == at(7, 2, :east) and museum.status == :listening
}

test "a lone enfrente doesn't choose among several landmarks of the same building" {
  line = "Está entre {each("el parque y la escuela", "la escuela y el parque")}."
  unsure = going_east(line, ["enfrente"])
  expect unsure.pose == between_the_cafes and unsure.status == going_east(line).status
  expect unsure.conversation.last() == :question("enfrente", speech.asking(:not_understood))
  expect has_arrived(going_east(line, ["enfrente", "enfrente de la escuela"]))
}

test "the order of a clause's descriptions never changes where a later one takes her" (seed: Int) {
  var rng = random.new(seed)
  buildings: List<Building> = [:cafe, :park, :school, :station, :bakery, :museum]
  clues = plain.all_clues(buildings).map(clue => plain.phrase_for(clue))
  subjects = ["", "la panadería", "la estación", "el parque", "la escuela"]
  for _ in 0..20 {
    var parts = List.filled_by(rng.between(2, 3), _ => pick(edit rng, clues))
    opening = "Sigue hasta el parque. {pick(edit rng, subjects)} está"
    lone = pick(edit rng, ["enfrente", "al lado"])
    reply = pick(edit rng, [lone, "{pick(edit rng, subjects)} está {lone}"])
    visit = going_east("{opening} {parts.join(", ")}. Camina una cuadra.", [reply])
    parts.reverse()
    swapped = going_east("{opening} {parts.join(" y ")}. Camina una cuadra.", [reply])
    expect (reply, parts, swapped.pose) == (reply, parts, visit.pose)
  }
}
