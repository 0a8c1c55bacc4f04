// Slips are corrected, and good Spanish isn't.
import random
import ../clause { Clause }
import ../clauses
import ../meaning
import ../memory
import ../town { Building }
import ./support/draws { jumble, jumble_of, pick }
import ./support/outcomes { check_same, outcome }
import ./support/plain { spanish }
import ./support/samples { all_poses, at, sample_town }
import ./support/visits { bare_words, corrections_in, in_sample_town, in_town_3, last_quote, say }

test "slips are corrected, and don't stop her" {
  visit = in_sample_town(["tomar el segundo calle a la izqierda"])
  expect visit.status == :arrived
  expect visit.conversation[2] == :correction("toma la segunda calle a la izquierda", [
    :command("toma"),
    :gender("calle", :feminine),
    :spelling("izquierda"),
  ])
}

test "gira de la izquierda is a slip" {
  expect corrections_in(in_town_3(["Gira de la izquierda."]))
    is [:correction("gira a la izquierda", _)]
}

test "a correction keeps the comma that she needs after a bare number" {
  expect corrections_in(in_town_3(["Caminar una, todo recto"]))
    is [:correction("camina una, todo recto", _)]
}

test "an ordinal in an answer agrees with what she asked about" {
  directions = "Gira a la izquierda. Sigue hasta el café."
  expect corrections_in(in_town_3([directions, "El segundo, por favor."])) == []
  expect corrections_in(in_town_3([directions, "La primera, por favor."])) == []
  expect corrections_in(in_town_3([directions, "No, la primera."]))
    == [:correction("sigue hasta el café… el primero", [:gender("café", :masculine)])]
}

// Returns how many of the line's clauses were corrected.
fn check_corrections(line: Str) -> Int {
  var corrections = 0, mentioned = memory.Memory.new()
  for typed in clauses.read(line) {
    earlier = mentioned
    if typed.named is some(named) { mentioned.note(named) }
    if typed.slips.is_empty() { continue }
    instruction = meaning.instruction(typed) catch _ { continue }
    [alone] =
      clauses.read(typed.wording, memory: earlier) else panic("{line} became several clauses")

    // These come from its neighbors.
    corrected = Clause {
      ..alone,
      counts_here: typed.counts_here,
      leads_into: typed.leads_into,
      is_somewhere_ahead: typed.is_somewhere_ahead,
    }

    meant = meaning.instruction(corrected) catch question { panic("{line} became {question}") }
    if not corrected.slips.is_empty() or meant != instruction {
      panic("{line} became {typed.wording}")
    }

    corrections += 1
  }

  corrections
}

test "a beginner's order means what the good one does, and only it is corrected" {
  for order in plain.all_orders(Building.all) {
    (good, bad) = spanish(order)
    expect check_corrections(good) == 0 and check_corrections(bad) == 1
    expect meaning.instruction(clauses.read(bad)[0]) == meaning.instruction(clauses.read(good)[0])
  }
}

test "a correction needs no correcting, and means what was typed" {
  var rng = random.new(1), corrections = 0
  for _ in 0..100_000 { corrections += check_corrections(jumble(edit rng)) }
  expect corrections > 1000
}

test "a correction that drops commas or takes in por último still means what was typed" {
  var rng = random.new(1), corrections = 0
  for _ in 0..10_000 {
    pieces = jumble(edit rng).words().list().first_items(2).join(", ")
    corrections += check_corrections("caminar {pieces}, recto")
    corrections += check_corrections("por ultimo, {pieces}")
  }

  expect corrections > 1000
}

const description_scraps = """
  está|es|verás|gira|pasa|sigue hasta|el café|banco|la escuela|el semáforo|el segundo|que está|el que es
  enfrente|en frente|frente|al lado|lado|junto|entre|entre el café y|antes|después|de|del|a|al|el|la|y|,
  en la esquina|al final|la calle|dos cuadras|a la derecha|izquierda|derecho|aquí|por favor
  y enfrente|y al final|y a la derecha|y antes del banco|la panadería|recto|ahora|, entonces ,|estás
  """

test "a jumble of descriptions is corrected only into what it means, and is quoted as typed" {
  set_time_limit(120s)
  openings = ["", "está ", "pasa el café que está ", "pasa el museo. es ", "es junto al museo y "]
  var rng = random.new(1), corrections = 0
  asked = in_town_3([each("da media vuelta", "gira a la izquierda. ve al café", "está aquí")])
  for _ in 0..15_000 {
    rest = jumble_of(edit rng, description_scraps)
    line = "{pick(edit rng, openings)}{rest}"
    corrections += check_corrections(line)

    var visit = copy asked
    say(edit visit, line)
    if visit.status.question() is some(:not_understood | :unknown_word(_)) {
      expect (line, bare_words(line).join(" ").contains(bare_words(last_quote(visit)).join(" ")))
        == (line, true)
    }
  }

  expect corrections > 100
}

test "nonsense isn't corrected" {
  expect not in_sample_town(["no girar a la derecha"]).conversation
    .any(line => line is :correction(_, _))
}

test "good Spanish that's beyond her isn't corrected into something else" {
  line = each("no gires", "no gires derecho", "toma el primer camino a la izquierda")
  visit = in_town_3([line])
  expect corrections_in(visit) == [] and last_quote(visit) == line
  expect visit.pose == at(1, 0, :west) and visit.status.question() == :not_understood
}

test "porque isn't a typo for parque" {
  visit = in_town_3(["Da media vuelta porque está a la derecha."])
  expect visit.status.question() is some(:unknown_word("porque")) and corrections_in(visit) == []
}

test "good Spanish is never corrected, whether or not she understands it" {
  var lines = List<Text>()
  for verb in ["gires", "dobles", "sigas", "camines", "vayas", "cruces", "pases"] {
    for rest in ["", "aquí", "derecho", "a la derecha", "en la esquina", "antes del banco"] {
      lines.push("no {verb} {rest}")
    }
  }

  for opening in ["toma el", "gira en el", "sigue hasta el", "ve al", "gira antes del"] {
    for ordinal in ["", "primer", "segundo", "próximo", "siguiente", "último"] {
      for noun in ["camino", "giro", "paso", "cruce", "semáforo", "puente"] {
        lines.push("{opening} {ordinal} {noun}")
        lines.push("{opening} {ordinal} {noun} a la izquierda")
      }
    }
  }

  for line in lines { expect corrections_in(in_town_3([line])) == [] }
}

test "a good answer is never corrected, whatever is said around it" {
  (directions, answer) = each(
    (
      "gira a la izquierda. ve al final. da media vuelta. sigue hasta el café a la derecha",
      "el {each("primero", "segundo", "último", "siguiente")}",
    ),
    ("da media vuelta. sigue recto y gira a la derecha", "la segunda"),
  )
  reply = "{each("", "pues ", "perdón, ")}{answer}{each("", ", por favor", " a la derecha")}"
  visit = in_town_3([directions, reply])
  expect corrections_in(visit) == [] and visit.status is :listening
}

test "a real word that looks like one of hers is never corrected, or walked as that one" {
  line = each(
    "da media vuelta porque está aquí",
    "camina una hora",
    "mirar a la derecha",
    "miras a la izquierda",
    "pagar el café",
    "parar por el hotel",
    "pasear por el museo",
    "gira a la derecha ante el hotel",
    "¿cuánto, a la derecha?",
    "está justo al hotel",
    "entra el café y el hotel",
  )
  for start in all_poses(sample_town()) {
    heard = outcome(start, [line])
    expect heard.pose == start and not heard.is_corrected
    expect heard.question is some(:unknown_word(_))
  }
}

test "a real word that she can use needs no correction" {
  expect check_same("sigue hacia delante una cuadra", "sigue recto una cuadra") succeeds
  expect check_same("está delante", "está de frente") succeeds
  expect check_same("la panadería estará a la derecha", "está a la derecha") succeeds
  for opening in ["toma", "gira en", "gira por"] {
    expect check_same("{opening} esta a la derecha", "{opening} esta calle a la derecha") succeeds
  }
}
