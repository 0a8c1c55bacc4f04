// The phrases that the learner is shown. The first page is enough for any town.
import ./town { Building }

pub data Entry { spanish: Text, english: Text }

// `words` can be swapped into the sentences.
pub data Page { title: Text, sentences: List<Entry>, words: List<Entry> = [] }

fn entry(take spanish: Text, take english: Text) -> Entry { Entry { spanish, english } }

pub const pages: List<Page> = [
  Page {
    title: "Basics",
    sentences: [
      entry("Gira a la izquierda", "Turn left"),
      entry("Gira a la derecha", "Turn right"),
      entry("Camina dos cuadras", "Walk two blocks"),
      entry("Sigue hasta el banco", "Go as far as the bank"),
      entry("Toma la segunda calle a la derecha", "Take the second right"),
      entry("Da media vuelta", "Turn around"),
      entry("Está a la izquierda", "It's on the left"),
    ],
    words: [
      entry("una, dos, tres, cuatro", "one, two, three, four"),
      entry("primera, segunda, tercera, cuarta", "1st, 2nd, 3rd, 4th"),
    ],
  },
  Page {
    title: "Streets",
    sentences: [
      entry("Sigue recto una cuadra", "Go straight one block"),
      entry("Sigue hasta la esquina", "Go to the corner"),
      entry("Sigue hasta el final", "Go to the street's end"),
      entry("Cruza la calle", "Cross the street"),
      entry("Cruza dos calles", "Cross two streets"),
      entry("Toma la última calle a la izquierda", "Take the last left"),
    ],
    words: [entry("la próxima", "the next"), entry("y, luego", "and, then")],
  },
  Page {
    title: "Landmarks",
    sentences: [
      entry("Pasa el museo", "Go past the museum"),
      entry("En el semáforo, gira a la derecha", "Turn right at the light"),
      entry("Antes del banco, gira a la izquierda", "Before the bank, turn left"),
      entry("Después de la iglesia, gira a la derecha", "After the church, turn right"),
      entry("Ve hasta el segundo café", "Go to the second café"),
      entry("La panadería está a la derecha", "The bakery is on the right"),
    ],
  },
  Page {
    title: "Places",
    sentences: [],
    words: Building.all.map(
      building => entry("{building.gender.article} {building.spanish}", building.english)
    )
      + [
        entry("el semáforo", "traffic light"),
        entry("la esquina", "corner"),
        entry("la calle", "street"),
      ],
  },
  Page {
    title: "Where it is",
    sentences: [
      entry("Está enfrente del banco", "It's opposite the bank"),
      entry("Está al lado del banco", "It's next to the bank"),
      entry("Está entre el café y el banco", "It's between the café and the bank"),
      entry("Pasa el café que está al lado del banco", "Go past the café that's next to the bank"),
      entry("Está antes del banco", "It's before the bank"),
      entry("Está después del semáforo", "It's after the light"),
      entry("Está a dos cuadras", "It's two blocks away"),
      entry("Está en la esquina", "It's on the corner"),
    ],
    words: [entry("al final", "at the end")],
  },
  Page {
    title: "In short",
    sentences: [
      entry("Sigue hasta el banco. Está enfrente", "Go as far as the bank. It's opposite"),
      entry("Pasa el museo. Está al lado", "Go past the museum. It's next door"),
      entry("Está a la derecha y al lado del banco", "It's on the right and next to the bank"),
    ],
  },
]
