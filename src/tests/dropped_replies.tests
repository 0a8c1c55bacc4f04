// Replies that she drops, which are nonsense or only polite, and what they leave as it was.
import random
import ../speech
import ./support/draws { jumble, jumble_of, pick }
import ./support/samples { at }
import ./support/visits { corrections_in, in_town_3, say, to_the_top_light }

test "her question stays open after a reply that she doesn't understand" {
  lines = ["Gira a la izquierda. Sigue hasta el café.", "second", "el segundo"]
  expect in_town_3(lines[..2]).conversation.last()
    == :question("second", speech.asking(:unknown_word("second")))
  visit = in_town_3(lines)
  expect visit.pose == at(0, 3, :south) and visit.status == :listening
}

test "the clauses behind her question wait through any number of fumbled replies" {
  lines = [
    "Gira. Gira a la izquierda. Está a la derecha.",
    "a la isquerda",
    "left",
    "a la izquierda",
  ]
  expect in_town_3(lines[..each(1..=3)]).pose == at(1, 0, :west)
  visit = in_town_3(lines)
  expect visit.pose == at(5, 2, :east) and visit.status == :arrived
}

test "the rest of a dropped reply is corrected, but never followed" {
  visit = in_town_3([
    "Gira y camina una cuadra.",
    "{each("", "no, ")}left y dar media vuelta",
    "a la izquierda",
  ])
  expect corrections_in(visit) == [:correction("da media vuelta", [:command("da")])]
  expect visit.pose == at(0, 2, :south) and visit.status == :listening
}

test "an answer that makes nonsense of its clause leaves her question open" {
  visit = in_town_3(["Sigue derecha una cuadra", "a la derecha", "todo derecho"])
  expect visit.pose == at(0, 0, :west) and visit.status == :listening
}

test "nonsense after a yes doesn't cost the clauses that were waiting" {
  fumbled = in_town_3([to_the_top_light, "sí, cuéntala"])
  expect fumbled.pose == at(6, 0, :east)
  expect fumbled.conversation.last()
    == :question("cuéntala", speech.asking(:unknown_word("cuéntala")))

  visit = in_town_3([to_the_top_light, "sí, cuéntala", "sí"])
  expect visit.pose == at(5, 2, :west) and visit.status == :arrived
}

test "nonsense after a side in an answer doesn't cost the clauses that were waiting" {
  lines = [
    "Gira. Gira a la izquierda. Está a la derecha.",
    "a la izquierda y debes seguir hasta el mercado",
    "a la izquierda",
  ]
  fumbled = in_town_3(lines[..2])
  expect fumbled.pose == at(1, 0, :west)
  expect fumbled.conversation.last()
    == :question("debes seguir hasta el mercado", speech.asking(:unknown_word("debes")))

  visit = in_town_3(lines)
  expect visit.pose == at(5, 2, :east) and visit.status == :arrived
}

test "replies that she can't make sense of don't change where an answer takes her" (seed: Int) {
  // There's one for each kind of question.
  dialogs = [
    ("gira. gira a la izquierda. está a la derecha", "a la izquierda"),
    ("sigue recto. da media vuelta", "una cuadra"),
    ("sigue derecha una cuadra. gira a la izquierda", "todo derecho"),
    ("gira a la izquierda. sigue hasta el café. gira a la izquierda", "el segundo"),
    ("da media vuelta. camina una cuadra. toma la primera a la derecha. camina una cuadra", "no"),
    ("camina una cuadra. da media vuelta. gira a la derecha en el café. da media vuelta", "antes"),
    ("gira a la derecha. camina una cuadra", "da media vuelta"),
  ]

  var rng = random.new(seed)
  for (directions, answer) in dialogs {
    var fumbled = in_town_3([directions])
    expect fumbled.status is :asking(_)
    for _ in 0..5 {
      var tried = copy fumbled
      tried.tell("{pick(edit rng, ["", "left "])}{jumble(edit rng)}")
      if tried.status is :walking { tried.advance() }
      if tried.conversation.last() is some(:question(_, said))
          and (said.spanish.starts_with("No entiendo")
            or said.spanish.starts_with("¿Qué significa")) {
        fumbled = tried
      }
    }

    say(edit fumbled, answer)
    direct = in_town_3([directions, answer])
    expect fumbled.pose == direct.pose and fumbled.status == direct.status
    expect direct.status is :listening | :arrived
  }
}

test "to hola, she asks again where the bakery is" {
  visit = in_town_3(["Hola."])
  expect visit.pose == at(1, 0, :west) and visit.status == :listening
  expect visit.conversation[1..] == [:directions("Hola."), :remark(speech.greeting())]
}

test "vale isn't a yes, and she repeats her open question" {
  lines = [to_the_top_light, "sí, cuéntala", "vale", "sí"]
  (asked, again) = (in_town_3(lines[..1]), in_town_3(lines[..3]))
  expect again.pose == at(6, 0, :east) and again.conversation.last() == asked.conversation.last()

  visit = in_town_3(lines)
  expect visit.pose == at(5, 2, :west) and visit.status == :arrived
}

test "small talk makes her ask again, and changes nothing else" (seed: Int) {
  pieces = "hola|Gracias|perdón|señora|usted|bueno|pues|vale|por favor|y|luego|entonces|ahora|"
    + "después|finalmente|por último|.|,|;|:|¡|!|¿|?|…|«|»|-|—|(|:)|'"
  var rng = random.new(seed)
  for directions in ["da media vuelta", "gira y camina una cuadra", "gira a la derecha", "left"] {
    earlier = in_town_3([directions])
    line = jumble_of(edit rng, pieces, most: 4)
    visit = in_town_3([directions, line])
    asked = earlier.conversation[if earlier.status is :listening { 0 } else { 2 }]
    expect visit.conversation == earlier.conversation + [:directions(line), asked]
    expect visit.pose == earlier.pose and visit.status == earlier.status
  }
}
