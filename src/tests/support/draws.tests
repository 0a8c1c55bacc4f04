// Random choices, and random lines.
import random { Rng }

pub fn pick<T: Copy>(edit rng: Rng, choices: [T]) -> T { choices[rng.below(choices.size)] }

// Returns one or more of the scraps, which are parted by | or a line break.
pub fn jumble_of(edit rng: Rng, scraps: Str, most: Int = 6) -> Text {
  choices = scraps.lines().flat_map(line => line.split('|').list())
  List.filled_by(rng.between(1, most), _ => pick(edit rng, choices)).join(" ")
}

const direction_scraps = """
  gira|girar|sigue|toma|pasa|cruza|da|de|del|está|esta|es|media|vuelta|a|al|en|por|hasta|hacia|el|la
  antes|después|derecha|derecho|izquierda|a la derecha|a la izquierda|recto|todo|un|dos|cuadra|calle
  calles|esquina|final|semáforo|el café|banco|la panadería|primero|segunda|último|próxima|sí|no|aquí
  y|,|.|llegar|por favor|mano|ahora|, entonces ,
  """

pub fn jumble(edit rng: Rng) -> Text { jumble_of(edit rng, direction_scraps) }
