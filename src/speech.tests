import ./geometry { Offset }
import ./tests/support/samples { at, sample_town }

test "her questions agree in gender and number" {
  expect doubting(:which_one(:building(:cafe))).spanish
    == "Veo más de un café. ¿El primero, el segundo…?"
  expect doubting(:count_this_one(:side_street(:left))).spanish
    == "¿Cuento esta calle también, sí o no?"
  expect doubting(:before_or_after(:bank)).spanish == "¿Antes o después del banco?"
  expect doubting(:too_few(:side_street(:right), 2)) == say(
    "Solo veo 2 calles a mi derecha. ¿Qué hago?",
    "I only see 2 streets on my right. What should I do?",
  )
  expect doubting(:too_few(:building_on(:bakery, :left), 0)).spanish
    == "Por delante no veo ninguna panadería a mi izquierda. ¿Qué hago?"
  expect doubting(:not_here(:building_on(:cafe, :left))) == say(
    "No veo el café aquí a mi izquierda. ¿Qué hago?",
    "I don't see the café here on my left. What should I do?",
  )
}

test "she says where she has ended up" {
  (pose, said) = each(
    (at(1, 2, :east), "entre el banco y la iglesia"),
    (at(1, 6, :east), "delante de la escuela, y aquí no venden pan"),
    (at(2, 2, :east), "en un semáforo"),
    (at(4, 4, :east), "al final de la calle"),
    (at(2, 4, :east), "en una esquina"),
    (at(3, 6, :east), "delante de unas casas"),
  )
  expect lost(sight.stop_at(sample_town(), pose)).spanish == "Estoy {said}. ¿Y ahora?"
}

test "she names a description that nothing fits" {
  (description, spanish, english) = each(
    (Description.across_from(:building(:bank)), "enfrente del banco", "opposite the bank"),
    (:next_to(:building(:school)), "al lado de la escuela", "next to the school"),
    (:between(:park, :church), "entre el parque y la iglesia", "between the park and the church"),
    (:across_from(:building(:cafe)), "enfrente del café", "opposite the café"),
    (:next_to(:building(:cafe)), "al lado del café", "next to the café"),
    (:across_from(:cafe_at(Offset.beside(0, :left))), "enfrente de ese café", "opposite that café"),
    (:next_to(:cafe_at(Offset.beside(0, :left))), "al lado de ese café", "next to that café"),
    (:before(:light), "antes del semáforo", "before the traffic light"),
    (:after(:building(:museum)), "después del museo", "after the museum"),
    (:at_corner, "en la esquina", "on the corner"),
    (:at_end, "al final de la calle", "at the end of the street"),
    (:blocks_away(1), "a una cuadra", "one block away"),
    (:blocks_away(2), "a dos cuadras", "2 blocks away"),
    (:blocks_away(11), "a 11 cuadras", "11 blocks away"),
  )
  named = Target { feature: :building(:bakery), pick: :only, descriptions: [description] }
  expect doubting(:none_fits(named)) == say(
    "Por delante no veo ninguna panadería {spanish}. ¿Qué hago?",
    "Ahead I see no bakery {english}. What should I do?",
  )
}

test "she names several parts in the order that they were judged" {
  cafe = Target {
    feature: :building_on(:cafe, :right),
    pick: :only,
    descriptions: [:next_to(:building(:park))],
  }

  (named, spanish, english) = each(
    (cafe, "al lado del parque y a mi derecha", "both next to the park and on my right"),
    (
      Target { ..cafe, is_here: true, after_side: 1 },
      "aquí, a mi derecha y al lado del parque",
      "here, on my right and next to the park",
    ),
    (
      Target { ..cafe, pick: :nth(2) },
      "que sea el segundo a mi derecha y esté al lado del parque",
      "the second on my right and is next to the park",
    ),
  )
  expect doubting(:none_fits(named)) == say(
    "Por delante no veo ningún café {spanish}. ¿Qué hago?",
    "Ahead I see no café that's {english}. What should I do?",
  )
}
