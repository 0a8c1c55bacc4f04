// An ordinal with no noun, such as "el siguiente".
import ./support/outcomes { check_same, outcome }
import ./support/samples { all_poses, sample_town }

// Returns clauses that name the noun by an ordinal, each without the noun and with it.
fn shortened_clauses(noun: Str) -> List<(Text, Text)> {
  var found = List<(Text, Text)>()
  for pattern in [
    "sigue hasta el _",
    "ve al _",
    "pasa el _",
    "gira a la derecha en el _",
    "antes del _, gira a la izquierda",
    "gira después del _ a la derecha",
  ] {
    for ordinal in ["primero", "segundo", "siguiente", "último"] {
      in_full = "{ordinal.replace("primero", "primer")} {noun}"
      found.push((pattern.replace("_", ordinal), pattern.replace("_", in_full)))
    }
  }

  found
}

test "an ordinal can leave out the café or the light that was just named" {
  noun = each("café", "semáforo")
  for (short, full) in shortened_clauses(noun) {
    expect check_same(
      "pasa el próximo {noun} y {short}",
      "pasa el próximo {noun} y {full}",
    ) succeeds
  }
}

test "an ordinal can leave out the café or the light that she asked about" {
  noun = each("café", "semáforo")
  asked = "sigue hasta el {each("", "tercer ")}{noun}"
  for start in all_poses(sample_town())
      .filter(pose => outcome(pose, [asked]).question is not none) {
    for (short, full) in shortened_clauses(noun) {
      expect outcome(start, [asked, short]) == outcome(start, [asked, full])
    }
  }
}

test "after a café, an ordinal is still a street if it's feminine, or what she's to take" {
  (short, full) = each(
    ("gira en la segunda", "gira en la segunda calle"),
    ("gira en la siguiente", "gira en la siguiente calle"),
    ("segunda", "segunda calle"),
    ("toma el segundo", "toma el segundo calle"),
    ("cruza la calle y gira en el primero", "cruza la calle y gira en el primero calle"),
  )
  opening = "ve al próximo café y"
  expect check_same("{opening} {short} a la derecha", "{opening} {full} a la derecha") succeeds
}
