// Which corner she means or counts, after "esta", "aquí", "sigue recto" or "pasa".
import ../speech
import ./support/outcomes { check_same, outcome }
import ./support/plain
import ./support/samples { all_poses, at, sample_town }
import ./support/visits { in_sample_town, in_town_3 }

test "she doesn't walk past this corner to turn at another" {
  turn = each(
    "gira a la derecha en esta esquina",
    "toma esta calle a la derecha",
    "gira aquí a la derecha",
  )
  expect in_sample_town(["camina dos cuadras", "sigue recto y {turn}"]).pose == at(4, 3, :south)

  blocked = in_sample_town(["camina dos cuadras", "toma esta calle a la izquierda"])
  expect blocked.pose == at(4, 2, :east)
    and blocked.status.question() is some(:doubt(:no_street(:left)))
}

test "esta and aquí mean the nearest corner, or else she asks" {
  side = each("a la izquierda", "a la derecha")
  (this, plainer) = each(
    ("gira {side} en esta esquina", "gira {side}"),
    ("toma esta calle {side}", "gira {side}"),
    ("en esta calle, gira {side}", "gira {side}"),
    ("gira aquí {side}", "gira {side}"),
    ("acá {side}", "gira {side}"),
    ("después de esta esquina, gira {side}", "después de la esquina, gira {side}"),
    ("cruza esta calle", "cruza la calle"),
  )
  expect check_same(this, plainer) succeeds
  for start in all_poses(sample_town())
      .filter(pose => sample_town().at(pose.ahead(1).spot).is_street()) {
    expect outcome(start, ["sigue recto y {this}"]) == outcome(start, [plainer])
    for verb in ["cruza", "sigue hasta"] {
      sided = outcome(start, ["{verb} esta calle {side}"])
      expect sided.pose == start or sided.pose == outcome(start, ["{verb} esta calle"]).pose
    }
  }
}

test "told to go straight and cross, she crosses the street that she's at" {
  crossing = each("cruza la calle", "pasa esta esquina")
  expect in_sample_town(["camina dos cuadras", "sigue recto y {crossing}"]).pose == at(5, 2, :east)
}

test "the corner past a building counts only for the next clause of the same directions" {
  (passing, turning) = ("pasa el banco", "toma la primera a la izquierda")
  expect in_sample_town(["{passing}. {turning}"]).pose == at(2, 1, :north)
  expect in_sample_town([passing, turning]).status.question() is some(:doubt(:count_this_one(_)))
  expect in_sample_town(["{passing}. da media vuelta. da media vuelta. {turning}"]).status
      .question()
    is some(:doubt(:count_this_one(_)))
}

test "sigue recto doesn't use up the corner past a building" {
  visit = in_town_3([
    "Da media vuelta. Pasa el café, sigue recto y toma la segunda a la derecha. Gira a la derecha.",
  ])
  expect visit.pose == at(5, 2, :west) and visit.conversation[2..] == [:remark(speech.thanks())]
}

test "sigue recto takes her out of a corner that she didn't reach by passing a building" {
  way = each("Sigue dos cuadras", "Sigue hasta el semáforo", "Pasa el café. Camina una cuadra")
  visit = in_town_3(["Da media vuelta. {way}. Sigue recto y toma la primera a la derecha."])
  expect visit.pose == at(8, 1, :south) and visit.status == :listening
}

test "past a building, a turn after sigue recto can mean that corner's light or its street" {
  turn = "Da media vuelta. Pasa la escuela, sigue recto y gira a la derecha"
  expect in_town_3(["{turn} en el semáforo."]).pose == at(6, 1, :south)

  unsure = in_town_3([turn])
  expect unsure.pose == at(6, 0, :east)
  expect unsure.status.question() == :doubt(:which_one(:side_street(:right)))
  expect in_town_3([turn, "La primera"]).pose == at(6, 1, :south)
  expect in_town_3([turn, "la segunda"]).pose == at(8, 1, :south)
}

test "past a building, any order means the same with sigue recto before it as without" {
  set_time_limit(120s)
  passing = "pasa {each("el próximo café", "el banco", "la farmacia")}"
  starts = all_poses(sample_town()).filter(pose => outcome(pose, [passing]).question is none)
  for order in plain.all_orders([:cafe]).filter(each => each is not :turn_around) {
    onward = "sigue recto y {plain.spanish(order).0}"

    // A plain turn is then into any street on that side.
    plainer: plain.Order = if order is :turn(side) { :take_street(none, side) } else { order }
    for start in starts {
      expected = outcome(start, ["{passing} y {plain.spanish(plainer).0}"])
      expect outcome(start, ["{passing}, {onward}"]) == expected
      expect outcome(start, [passing, onward]) == expected
    }
  }
}
