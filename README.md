# Directions for a Stranger

This is a terminal game for practicing directions in Spanish. A visitor wants the bakery, you type
directions with the help of a phrase book, and she walks exactly where they send her. Left, right
and "the second street" are always hers, from the way that she faces. A grammar slip gets a gentle
correction, but a mistake of meaning takes her somewhere else. If what you say is ambiguous or
impossible, she stops to ask.

## A first game
You need Stet, and a UTF-8 terminal of at least 80 by 24. Build the program and start it in town 3:

    stet build
    tmp/main --town 3

The towns are numbered from 1 to 9999, and without `--town` you get a random one. The arrow on the
map is the visitor, who starts out facing west, and each ◉ is a traffic light.

     ┌──── ◄ ────┬───────────────────────◉───────────┐
     │   café    │  parque   ♣  escuela  │ farmacia  │
     │   café    │   park    ♣  school   │ pharmacy  │
     ◉───────────┼───────────┬───────────┼───────────┤
     │   café    │ estación  │ PANADERÍA │   museo   │
     │   café    │  station  │  bakery   │  museum   │
     │  ♣ ♣ ♣ ♣  │  ♣ ♣ ♣ ♣  │  ♣ ♣ ♣ ♣  ├───────────┤
     │  mercado  │   banco   │  iglesia  │   hotel   │
     │  market   │   bank    │  church   │   hotel   │
     └───────────┴───────────┴───────────┴───────────┘

Type each line that's marked `Tú`, and press Enter. `Casi` is a correction, and `Ella` is her reply.
The screen also gives you a tip for each slip, and an English translation of all that she says.

    Ella Perdón, ¿dónde está la panadería?
    Tú   Girar a la izquierda.
    Casi gira a la izquierda
    Ella Estoy delante del café, y aquí no venden pan. ¿Y ahora?
    Tú   Toma la primera calle.
    Ella «toma la primera calle»… ¿A la izquierda o a la derecha?
    Tú   a la izquierda
    Ella Estoy entre el café y el café. ¿Y ahora?
    Tú   Está a la derecha.
    Ella ¡La panadería! Qué bien huele. ¡Muchas gracias!

You win when your directions end beside the bakery, on any street that runs along it. Walking past
it doesn't count, and nor does stopping at its corner.

| Key | What it does |
|-|-|
| Enter | Says the directions, hurries her along, or brings the next town once she has arrived |
| Tab, Shift-Tab | Turns the phrase book's pages |
| Up, Down | Brings back earlier directions |
| Page Up, Page Down | Scrolls the conversation |
| Ctrl-G | Suggests the next sentence |
| Ctrl-R, Ctrl-N | Starts this town again, or a new one |
| Esc | Quits |

## More to try
You can give her several sentences at once. Press Ctrl-R in town 3 before you try each of these.

| Type this at the start | And she |
|-|-|
| `Gira a la izquierda y toma la primera calle a la izquierda. Está a la derecha.` | finds the bakery |
| `girar a el izquierda` | turns left, and you're shown `gira a la izquierda` |
| `Da media vuelta y sigue hasta la farmacia.` | ends up at the pharmacy |
| `Gira.` | asks which way, and takes `a la izquierda` as the answer |
| `Gira a la izquierda. Gira a la izquierda. Está enfrente de la escuela.` | finds the bakery |
| `Gira a la izquierda. Gira a la izquierda. Sigue hasta la estación. Está al lado.` | finds the bakery |
| `Gira a la izquierda. Pasa el café que está al lado del mercado.` | passes the lower café |

## What she understands
She knows the phrase book, both tú and usted, and the usual words of Spain and Latin America. She
reads a line as a row of *clauses*, each of which is one instruction, and follows them in order.
NOTES.md has the finer rules.

**Her questions.** When she asks about a clause, you can give a short answer such as `a la derecha`
or `el segundo`, and she carries on with the clauses that were waiting. You can also give new
directions, which start from where she is. If she doesn't understand, she quotes your words just as
you typed them, and any question that she had asked stays open.

**Saying where a building is.** With `está` or `verás`, she takes a side and any number of
*descriptions*: `enfrente del banco`, `al lado del banco`, `entre el banco y el museo`, `antes del
banco`, `después del semáforo`, `en la esquina`, `al final` and `a dos cuadras`. They can come in
any order, before or after the verb, and commas or `y` may join them. The building is the bakery
unless you name another, and it has to be beside her or ahead in the street that she's in. If
nothing fits, she stays and says what's wrong. Reply with only a side or descriptions, and she takes
those instead.

**Picking out a café.** Every town has two cafés and two traffic lights, and if she sees both, she
asks which you mean. Use an ordinal, or for a building, `que está` with one `enfrente`, `al lado` or
`entre`.

**A lone enfrente or al lado.** With no landmark after them, these words refer to the building that
you were last talking about, even on an earlier line. After `La estación está enfrente del parque`,
that's the station. If that clause took her to, past or round one café, only that café is meant.

**Ahora and entonces.** These may stand inside a clause, as in `La panadería está ahora a tu
izquierda`. Between two whole instructions they mean "then", so `Pasa el café, entonces a la
derecha` ends with a turn.

**What's beyond her.** In each of these cases, she says that she doesn't understand.
- She doesn't know `detrás de`, `cerca de`, `delante de` or `a la derecha del banco`. She can't turn
  `enfrente del banco`, or use an ordinal inside a description.
- She can't use `estás`, `estarás` or `quedas` to mean where she is or will be. With a building for
  their subject, they're only slips.
- She can't take a list of things to see. Of `Verás la estación a la derecha y después la
  panadería`, she follows only the first part.
- She can't tell which turn the light belongs to in `Gira a la izquierda, en el semáforo, a la
  izquierda`, and walks none of it. Give the second turn a verb, and the light goes with that one.

## Where she may mislead you
These are her known limits. In each, she misreads good Spanish, corrects it into something else, or
says something unhelpful.

- **A building with no de.** After `está`, she takes a building with no `de` for a landmark, since
  that's the likelier slip. So `Está al lado el museo` and `La estación está a la derecha y después
  la panadería` gain a `de`. So do `Verás la estación a la derecha, al lado la panadería` and `Verás
  la panadería a la derecha, enfrente la escuela`.
- **A comma between clauses.** A side or description right after another clause and a comma may go
  with that clause, as `al final` does in `Sigue recto, al final y enfrente de la farmacia está el
  museo`. The order of the descriptions then matters. Use a period.
- **El siguiente and el que está.** These mean a café only if a café was the last thing named, even
  in a description. So `Sigue hasta el siguiente` means a café after `El parque está enfrente de la
  estación y al lado del café`, but with the two descriptions swapped, it's corrected to `la
  siguiente` and means a street. On a new line, `el siguiente` forgets the café in the same way.
- **One café from the other.** One café is never the landmark of a lone `enfrente` or `al lado` for
  the other. In `Pasa el primer café. El segundo café está al lado`, she looks further back.
- **Blocks from a landmark.** In `Está a una cuadra después del parque`, she counts the block from
  where she stands, and not from the park.
- **Phrases that she misreads.** `Luego de la estación` isn't "after the station" to her, and she
  turns before it. She corrects `en seguida` to `en la segunda`, and `en el derecho lado` to `a la
  derecha al lado`. `Perdón` takes nothing back, so `Gira a la derecha, perdón, a la izquierda` is
  two turns. `Está derecho y a la derecha` ends with a turn too.
- **Answers that she misses.** She doesn't take the replies `sí, esta`, `derecho` (to "left or
  right?"), `después, a la derecha` and `sí, gira aquí a la derecha` as the plain answers that they
  look like.
- **The corner past a building.** If `Pasa la estación` ended your last line, or you had to tell her
  which café to pass, `Toma la próxima calle` skips the street that she's at.
- **Cafés that face each other.** With a café on each side of her, she says that she sees only one.
- **A clause that she never got to.** Its building can still be what a later `enfrente` refers to.
- **A tip that doesn't fit.** She rightly corrects `Toma segunda a la derecha` to `la segunda`, but
  her tip is about `la calle`.

## What's proved
Stet's compiler proves the statements below for every town, and `stet prove` checks them. They have
two limits:
- They begin after your line has been read as clauses, so none of them says that your Spanish was
  read rightly. If she splits your sentence in two, she may walk the first part though the second is
  false, and the order of the parts can then matter.
- Two cafés that face each other count as one landmark, unless the clause has a description.

**She does what a clause says.**
- She uses the clause's own side, count, ordinal, landmark, descriptions, `antes` and `después`, and
  never turns to a side that it didn't give. If it has two sides, say, or a word that she doesn't
  know, she asks.
- `Esta calle` and `esta esquina` are at the nearest corner.
- `Está aquí` takes her half a block at most, and she follows it only if that leaves her beside the
  building.
- She understands a clause that has the form of a sentence in the phrase book, whatever its side,
  count, ordinal or landmark. Which other forms she understands, and whether she takes those for a
  walk or a turn, is only tested.

**She walks where she's sent.**
- She takes the clauses in order, and works out each from where she then stands and the way that she
  then faces. She takes her steps in order too, never jumps, and is always in a street of the town.
- She turns to her own left or right, and what she sees on each side is what the map has there.
- She follows an instruction if and only if it has just one meaning from where she stands: one
  street or landmark, and for a turn, one corner. Otherwise she asks, and does none of it.
- She stops at what she's sent to, and half a block past what she passes or crosses. She turns
  around on the spot.
- A `sigue recto` that leads into another clause takes her out of a corner at most. Just past a
  building it takes no step, and the next clause counts the corner that she's at.
- A turn before or after something takes the nearest street on that side, and a turn at a building
  takes one of the building's corners.
- She always comes to a stop. She has then arrived if and only if she could follow every clause, and
  they ended along one of the bakery's edges and not at its corner.

**A false description never moves her.**
- She follows an `está` clause with descriptions only if it leaves her beside the building, and its
  side and every description are true of that building. Otherwise she asks, and gives no thanks.
- If just one building beside her or ahead fits an instruction's descriptions, side, ordinal and
  `aquí`, she finds it. If two fit and there's no ordinal, she asks.
- The order of an instruction's descriptions and side doesn't change which building that is.
- When she picks out descriptions to object to, no building beside her or ahead fits all that she
  picked. That her reply then says just that is only tested. So are her other objections, such as
  "solo veo un café".

**She remembers the right building for a lone enfrente or al lado.**
- She recalls the building that the last clause in her memory was about. If you're now describing
  that same building, she recalls the one other building that the clause named. If it named several
  others she recalls none, whatever their order, and if it named no other she looks further back.
- She remembers no building after Ctrl-R, or in a new town.
- If she notes that a clause took her to, past or round a certain café, that café stands at the one
  spot in the street that the clause could mean. The other café never makes an `está` clause true
  that goes by this one.
- The rest is only tested: which clauses go into her memory, that your words get the building that
  she recalls, that she notes a café at all, which of two that face each other she notes, and when a
  lone `enfrente` goes by that café.

**She handles your replies with care.**
- Whatever you say, she sets off or replies, and she never stops without a word.
- A short answer changes only the thing that she asked about, and changes it to what you said. To
  "before or after?" it may also say which one, as in `antes del segundo`, and any answer may add
  that a building is `aquí`. If nothing fitted an `está` clause, the answer replaces all that the
  clause said about where the building is.
- She takes an answer that gives just what she asked for, even behind a `sí` or `no`, unless it
  makes nonsense of its clause.
- After an answer she carries on with all the clauses that were waiting, or with any that you added
  in their place. But if the first that you added is nonsense, she drops the whole reply, and keeps
  her question and the clauses that were waiting.
- She takes any other directions whole and in order if their first clause makes sense, apart from an
  opening `sí` or `no`. If a reply opens with nonsense or has no clause, she keeps her question and
  the clauses that were waiting. She keeps them through a hint too.

Working out the path for an instruction is proved never to crash. The other proofs don't rule out a
crash.

## What's only tested
`stet test --scripts` runs the tests. They cover these things, which no proof does:
- **How she reads and corrects your Spanish.** That takes in where each clause ends, what `y`,
  `ahora` and `entonces` join, which turn or `está` a place belongs to, and who or what an `está` is
  about. It also takes in what `el segundo` or a lone `enfrente` refers to, what `sigue recto` or
  `pasa el banco` settles about the next clause, and which replies are answers, nonsense or only
  polite. The tests compare different ways to say the same thing from every spot in a town, and type
  descriptions in random orders.
- **Which question she asks,** and which parts she names when nothing fits. For this and for the
  reading, the tests compare her with a second, simpler walker. They try each kind of instruction
  from every spot in two towns, random directions with and without slips, and random conversations
  with every kind of short answer.
- **That she takes the same street** after `pasa el banco` with a `sigue recto` as without one.
- **That she quotes your own words** when she doesn't understand, and neither corrects nor walks the
  words around the trouble.
- **That every town can be solved** from the phrase book's first page, and has one bakery, two cafés
  and two lights. The test tries all 9,999.
- **The hints, her wording, the screen and the keys,** and this page's first game and table of
  examples.

The program also checks as it runs that she starts in a street, is given directions only while she's
listening, and is moved on only while she's walking.
