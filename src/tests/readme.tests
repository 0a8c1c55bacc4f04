// README.md's examples run as shown.
import ../visit { Line }
import ./support/samples { at }
import ./support/visits { corrections_in, in_town_3 }

fn as_shown(line: Line) -> Text {
  match line {
    :directions(typed) => "Tú   {typed}"
    :correction(wording, _) => "Casi {wording}"
    :hint(sentence) => "Hint {sentence}"
    :remark(said) => "Ella {said.spanish}"
    :question(clause, said) => "Ella «{clause}»… {said.spanish}"
  }
}

const first_game = """
  Ella Perdón, ¿dónde está la panadería?
  Tú   Girar a la izquierda.
  Casi gira a la izquierda
  Ella Estoy delante del café, y aquí no venden pan. ¿Y ahora?
  Tú   Toma la primera calle.
  Ella «toma la primera calle»… ¿A la izquierda o a la derecha?
  Tú   a la izquierda
  Ella Estoy entre el café y el café. ¿Y ahora?
  Tú   Está a la derecha.
  Ella ¡La panadería! Qué bien huele. ¡Muchas gracias!
  """

test "README.md's first game goes as shown" {
  visit = in_town_3(first_game.lines().filter_map(line => line.strip_prefix("Tú   ")))
  expect visit.conversation.map(line => as_shown(line)).join("\n") == first_game
  expect visit.status == :arrived
}

test "README.md's three routes find the bakery" {
  route = each(
    "Gira a la izquierda y toma la primera calle a la izquierda. Está a la derecha.",
    "Gira a la izquierda. Gira a la izquierda. Está enfrente de la escuela.",
    "Gira a la izquierda. Gira a la izquierda. Sigue hasta la estación. Está al lado.",
  )
  expect in_town_3([route]).status == :arrived
}

test "README.md's slip and its short answer both turn her left" {
  slipped = in_town_3(["girar a el izquierda"])
  expect slipped.conversation[2] is :correction("gira a la izquierda", _)
  expect slipped.pose.heading == :south

  expect in_town_3(["Gira."]).status.question() == :which_side
  expect in_town_3(["Gira.", "a la izquierda"]).pose == slipped.pose
}

test "README.md's wrong route ends at the pharmacy" {
  astray = in_town_3(["Da media vuelta y sigue hasta la farmacia."])
  expect astray.streets.is_beside(astray.pose.spot, :pharmacy)
}

test "README.md's que está takes her past the lower café" {
  visit = in_town_3(["Gira a la izquierda. Pasa el café que está al lado del mercado."])
  expect visit.pose == at(0, 4, :south) and visit.status == :listening
  expect corrections_in(visit) == []
}
