import random
import ./puzzle { TownNumber }
import ./tests/support/draws { jumble }
import ./tests/support/samples { at }
import ./tests/support/visits { in_sample_town, in_town, in_town_3, say }

test "any directions that end at the bakery succeed" {
  directions = each(
    "Está a la izquierda.",
    "Cruza tres calles.",
    "Sigue hasta la farmacia.",
    "Toma la segunda calle a la izquierda. La panadería está a la derecha.",
    "Gire a la izquierda, gire a la derecha y siga recto. Está a la derecha.",
    "Pasa la panadería, da media vuelta y ahí está.",
    "Da media vuelta, a la izquierda, al final a la izquierda y toma la última a la izquierda. Está a la izquierda.",
  )
  visit = in_sample_town([directions])
  expect visit.status == :arrived
  expect visit.conversation
    == [:remark(speech.greeting()), :directions(directions), :remark(speech.thanks())]
}

test "walking past the bakery, or only to its corner, isn't arriving" {
  visit = in_sample_town([each("sigue hasta el final", "camina tres cuadras")])
  expect visit.status == :listening and visit.conversation.last() == :remark(speech.almost_there())
}

test "a mistake of meaning takes her somewhere else, and she goes on from there" {
  lost = in_sample_town(["toma la segunda a la derecha"])
  expect lost.pose == at(6, 3, :south)
  expect lost.conversation.last() is some(:remark(said))
    and said.spanish == "Estoy entre la farmacia y el café. ¿Y ahora?"
  expect in_sample_town([
    "toma la segunda a la derecha",
    "da media vuelta y está a la derecha",
  ]).status == :arrived
}

test "she follows the clauses before an impossible one, and none after it" {
  visit = in_sample_town(["camina dos cuadras, gira a la izquierda y camina una cuadra"])
  expect visit.pose == at(4, 2, :east)
  expect visit.status.question() is some(:doubt(:no_street(:left)))
}

test "she doesn't set out on more blocks than there are" {
  visit = in_sample_town([each("camina cinco cuadras", "camina 9223372036854775807 cuadras")])
  expect visit.pose == at(1, 2, :east)
  expect visit.status.question() is some(:doubt(:too_few(:corner, 4)))
}

test "new directions replace those that she stopped in" {
  visit = in_sample_town(["gira y camina una cuadra", "camina dos cuadras"])
  expect visit.pose == at(4, 2, :east) and visit.status == :listening
}

test "after a fumbled reply, directions that she understands replace the clauses that wait" {
  visit = in_town_3(["Gira. Gira a la izquierda. Está a la derecha.", "left", "Da media vuelta."])
  expect visit.pose == at(1, 0, :east) and visit.status == :listening and visit.waiting == []
}

test "if the clause after an answer makes sense, she follows both, whatever comes later" {
  visit = in_town_3(["Gira. Gira a la izquierda.", "a la izquierda y camina una cuadra y debes"])
  expect visit.pose == at(0, 2, :south) and visit.status.question() == :unknown_word("debes")
  expect visit.waiting == []
}

test "she has a reply to any jumble of words" (number: TownNumber, seed: Int) {
  var visit = in_town(number, []), rng = random.new(seed)
  for _ in 0..200 {
    say(edit visit, jumble(edit rng))
    expect visit.conversation.last() is some(:remark(_) | :question(_, _))
    if visit.status is :arrived { return }
  }
}
