import ./samples { at, sample_town }

// She starts between the bank and the church, facing east.
fn after(lines: [Str]) -> Visit {
  var visit = Visit.new(sample_town(), at(1, 2, :east))
  for line in lines {
    visit.tell(line)
    visit.finish_walking()
  }

  visit
}

test "any directions that end at the bakery succeed" {
  directions = each(
    "Está a la izquierda.",
    "Cruza tres calles.",
    "Sigue hasta la farmacia.",
    "Toma la segunda calle a la izquierda. La panadería está a la derecha.",
    "Gire a la izquierda, gire a la derecha y siga recto. Está a la derecha.",
    "Pasa la panadería, da media vuelta y ahí está.",
    "Da media vuelta, a la izquierda, al final a la izquierda y toma la última a la izquierda. Está a la izquierda.",
  )
  visit = after([directions])
  expect visit.status == :arrived
  expect visit.conversation
    == [:remark(speech.greeting()), :directions(directions), :remark(speech.thanks())]
}

test "walking past the bakery, or only to its corner, isn't arriving" {
  expect after([each("sigue hasta el final", "camina tres cuadras")]).status == :listening
}

test "a mistake of meaning takes her somewhere else, and she goes on from there" {
  lost = after(["toma la segunda a la derecha"])
  expect lost.pose == at(6, 3, :south)
  expect lost.conversation.last() is some(:remark(said))
    and said.spanish == "Estoy entre la farmacia y el café. ¿Y ahora?"
  expect after(["toma la segunda a la derecha", "da media vuelta y está a la derecha"]).status
    == :arrived
}

test "slips are corrected, and don't stop her" {
  visit = after(["tomar el segundo calle a la izqierda"])
  expect visit.status == :arrived
  expect visit.conversation[2] == :correction("toma la segunda calle a la izquierda", [
    :command("toma"),
    :gender("calle", :feminine),
    :spelling("izquierda"),
  ])
}

test "nonsense isn't corrected" {
  expect not after(["no girar a la derecha"]).conversation.any(line => line is :correction(_, _))
}

test "she follows the clauses before an impossible one, and none after it" {
  visit = after(["camina dos cuadras, gira a la izquierda y camina una cuadra"])
  expect visit.pose == at(4, 2, :east)
  expect visit.status is :asking(_, :doubt(:no_street(:left)))
}

test "she doesn't set out on more blocks than there are" {
  visit = after([each("camina cinco cuadras", "camina 9223372036854775807 cuadras")])
  expect visit.pose == at(1, 2, :east)
  expect visit.status is :asking(_, :doubt(:too_few(:corner, 4)))
}

test "new directions replace those that she stopped in" {
  visit = after(["gira y camina una cuadra", "camina dos cuadras"])
  expect visit.pose == at(4, 2, :east) and visit.status == :listening
}
