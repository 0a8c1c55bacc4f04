// Short answers to her questions, and what she does next.
import ../geometry { Pose }
import ../meaning { Question }
import ../slips { Slip }
import ../speech
import ./support/outcomes { outcome }
import ./support/samples { at }
import ./support/visits { corrections_in, in_sample_town, in_town_3, to_the_top_light }

fn check_answer(directions: Str, question: Question, answer: Str, end: Pose) {
  expect in_sample_town([directions]).status.question() == question
  answered = in_sample_town([directions, answer])
  expect answered.pose == end and answered.status is :listening | :arrived
}

test "a short answer fills the gap, and she carries on with the rest" {
  check_answer("gira y camina una cuadra", :which_side, "a la izquierda", at(2, 0, :north))
  check_answer("toma la primera", :which_side, "derecha", at(4, 3, :south))
  check_answer("sigue recto", :how_far, each("dos", "dos cuadras"), at(4, 2, :east))
  check_answer("sigue recto", :how_far, each("el hotel", "hasta el hotel"), at(5, 2, :east))
  check_answer("sigue derecha dos cuadras", :straight_or_right, "todo derecho", at(4, 2, :east))
  check_answer(
    "cruza la calle y gira derecho",
    :straight_or_right,
    "a la derecha",
    at(4, 3, :south),
  )
}

test "a short answer chooses among the things that she sees" {
  check_answer(
    "sigue hasta el café",
    :doubt(:which_one(:building(:cafe))),
    "el segundo",
    at(5, 2, :east),
  )
  check_answer(
    "sigue recto y gira a la derecha",
    :doubt(:which_one(:side_street(:right))),
    "en la última calle",
    at(8, 3, :south),
  )

  (relation, x) = each(("antes", 4), ("después del hotel", 6), ("después al hotel", 6))
  check_answer(
    "gira a la derecha en el hotel",
    :doubt(:before_or_after(:hotel)),
    relation,
    at(x, 3, :south),
  )
}

test "a yes or a no says whether the street that she's at counts" {
  (answer, x) = each(("sí", 4), ("no", 6))
  check_answer(
    "camina dos cuadras y toma la primera a la derecha",
    :doubt(:count_this_one(:side_street(:right))),
    answer,
    at(x, 3, :south),
  )
}

test "a reply about something else isn't taken as the answer" {
  expect in_sample_town(["sigue hasta el café", "hasta el segundo semáforo"]).pose
    == at(6, 2, :east)
  expect in_sample_town(["sigue recto y gira a la derecha", "la primera a la izquierda"]).pose
    == at(2, 1, :north)
  expect in_sample_town(["gira", "{each("no", "sí")}, camina una cuadra"]).pose == at(2, 2, :east)
}

test "once derecha is settled as a turn, the next turn is at the nearest corner" {
  visit = in_sample_town(["cruza la calle. sigue derecha y gira a la izquierda", "a la derecha"])
  expect visit.pose == at(4, 3, :south)
    and visit.status.question() is some(:doubt(:no_street(:left)))
}

test "an answer of todo derecho doesn't take her past the distance that she was given" {
  visit = in_sample_town(["sigue derecha una cuadra", "todo derecho y gira a la izquierda"])
  expect visit.pose == at(2, 1, :north) and visit.status == :listening
}

test "once it's settled that she goes straight, the next clause can say how far" {
  (directions, answer) = each(
    ("gira derecho y toma la segunda a la izquierda", "todo derecho"),
    ("sigue derecha y toma la segunda a la izquierda", "todo derecho"),
    ("sigue derecha", "todo derecho y toma la segunda a la izquierda"),
  )
  expect in_sample_town([directions, answer]).pose == at(6, 1, :north)
}

test "a clause that was replaced no longer says how far" {
  visit = in_sample_town(["sigue derecha y gira a la izquierda", "todo derecho y da media vuelta"])
  expect visit.pose == at(1, 2, :east) and visit.status.question() == :how_far
}

test "an answer doesn't overwrite the side that the clause gave" {
  visit = in_sample_town(["cruza la calle. sigue derecha, a la izquierda"])
  expect visit.pose == at(3, 2, :east) and visit.status.question() == :not_understood
}

test "asked which café, she doesn't take el segundo for a street" {
  directions = "Gira a la izquierda. Sigue hasta el café."
  visit = in_town_3([directions, "Sigue hasta el segundo."])
  expect visit.pose == at(0, 3, :south) and corrections_in(visit) == []

  unsure =
    in_town_3([directions, each("El segundo a la izquierda", "El segundo, gira a la izquierda")])
  expect unsure.status == in_town_3([directions]).status and corrections_in(unsure) == []
}

test "an answer to which café may repeat the clause's antes or después" {
  (relation, x) = each(("antes", 4), ("después", 6))
  check_answer(
    "gira a la derecha {relation} del café",
    :doubt(:which_one(:building(:cafe))),
    "{relation} del segundo",
    at(x, 3, :south),
  )
}

test "sí, también and the like are plain answers to whether this street counts" {
  yes = in_town_3([to_the_top_light, each("sí, también", "sí también", "sí, claro", "sí, sí")])
  expect yes.pose == at(5, 2, :west) and yes.status == :arrived and corrections_in(yes) == []

  no = in_town_3([to_the_top_light, "no, no"])
  expect no.pose == at(7, 2, :west) and no.status == :listening
}

test "a slip in sí, también or sí, sí is corrected" {
  (answer, slip) = each(
    ("sí, tambien", Slip.accent("también")),
    ("sí tanbién", :spelling("también")),
    ("si, si", :accent("sí")),
  )
  visit = in_town_3([to_the_top_light, answer])
  expect visit.status == :arrived
  expect corrections_in(visit) is [:correction(_, slips)] and slips == [slip]
}

test "a second word that doesn't agree with the yes or no leaves her question open" {
  reply = "{each("sí_no", "no_sí", "no_también", "no_claro")}".replace("_", each(", ", " "))
  expect in_town_3([to_the_top_light, reply]).status == in_town_3([to_the_top_light]).status
}

test "she knows también and claro only in answer to whether something counts" {
  word = each("también", "tambien", "claro", "caro")
  visit = in_town_3([each("Gira.", "Da media vuelta."), "{each("", "sí, ")}{word}"])
  expect visit.conversation.last() == :question(word, speech.asking(:unknown_word(word)))
}

test "a comma or a polite word doesn't hide an answer of one word" {
  (directions, answer, end) = each(
    ("gira a la derecha en el hotel", "antes", at(4, 3, :north)),
    ("gira a la derecha en el hotel", "después", at(6, 3, :north)),
    ("sigue hasta el café", "primero", at(3, 2, :west)),
  )
  rest = each(
    ", por favor",
    " por favor.",
    ", gracias!",
    ", y da media vuelta",
    ", luego da media vuelta",
  )
  visit = in_sample_town(["{directions}. da media vuelta", "{each("", "pues, ")}{answer}{rest}"])
  expect visit.pose == end and visit.status == :listening
}

test "an opening sí or no doesn't hide the answer behind it" {
  directions = "Gira. Gira a la izquierda. Está a la derecha."
  expect in_town_3([directions, "Sí, a la izquierda"]).status == :arrived
  expect in_sample_town(["sigue hasta el café", "No, el segundo"]).pose == at(5, 2, :east)
}

test "dos por favor says how many blocks" {
  visit = in_town_3(["Hola.", "Da media vuelta. Sigue recto.", "dos por favor"])
  expect visit.pose == at(6, 0, :east) and visit.status == :listening
}

// Each has directions that she asks about, from beside the bank, and answers to her question.
const questions: List<(Text, Text)> = [
  ("gira", "a la izquierda|izquierda|sí, a la izquierda"),
  ("sigue recto", "dos|2|uno|no, dos|dos cuadras|el hotel|hasta el final|hasta el segundo"),
  ("sigue derecha una cuadra", "derecho|todo recto"),
  ("sigue hasta el café", "primero|segundo|el segundo|la primera|el último café|no, primero"),
  ("sigue recto y gira a la derecha", "primero|la segunda|el segundo|después la segunda"),
  ("camina dos cuadras y toma la primera a la derecha", "sí|no|sí, también|sí claro|no no"),
  ("gira a la derecha en el hotel", "antes|después|no, después|antes del hotel|después al hotel"),
]

test "polite words around a short answer make no difference" {
  polite = each("por favor", "gracias", "vale", "pues bueno", "perdón, señora")
  start = at(1, 2, :east)
  for (unclear, answers) in questions {
    directions = "{unclear}. da media vuelta"
    for answer in answers.split('|') {
      for rest in ["", ".", "?", " y camina una cuadra", " entonces camina una cuadra"] {
        plainer = outcome(start, [directions, "{answer}{rest}"])
        expect plainer.pose != outcome(start, [directions]).pose
        for before in ["", "{polite} ", "{polite}, ", "¡{polite}! ", "¿{polite} "] {
          for after in ["", " {polite}", ", {polite}", ". {polite}"] {
            reply = "{before}{answer}{after}{rest}"
            expect (reply, outcome(start, [directions, reply])) == (reply, plainer)
          }
        }
      }
    }
  }
}
