# Directions for a Stranger

A Spanish exercise for the terminal. A visitor wants the bakery, you type directions from the phrase
book, and she walks exactly where they send her. Left, right and "the second street" are always
hers, from the way that she faces. A grammar slip gets a correction, a mistake of meaning takes her
somewhere else, and if a clause is ambiguous or impossible she stops to ask. What she doesn't
understand, she quotes just as you typed it. If that was your answer, her question stays open.

    stet build
    tmp/main             # a random town
    tmp/main --town 3    # the same town each time

It needs a UTF-8 terminal of at least 80 by 24. This is town 3, where she starts out facing west:

     ┌──── ◄ ────┬───────────────────────◉───────────┐
     │   café    │  parque   ♣  escuela  │ farmacia  │
     │   café    │   park    ♣  school   │ pharmacy  │
     ◉───────────┼───────────┬───────────┼───────────┤
     │   café    │ estación  │ PANADERÍA │   museo   │
     │   café    │  station  │  bakery   │  museum   │
     │  ♣ ♣ ♣ ♣  │  ♣ ♣ ♣ ♣  │  ♣ ♣ ♣ ♣  ├───────────┤
     │  mercado  │   banco   │  iglesia  │   hotel   │
     │  market   │   bank    │  church   │   hotel   │
     └───────────┴───────────┴───────────┴───────────┘

| Type this at the start | And she |
|-|-|
| `Gira a la izquierda y toma la primera calle a la izquierda. Está a la derecha.` | finds the bakery |
| `girar a el izquierda` | turns left, and you're shown `gira a la izquierda` |
| `Da media vuelta y sigue hasta la farmacia.` | ends up at the pharmacy |
| `Gira.` | asks which way, and takes `a la izquierda` as the answer |
| `Gira a la izquierda. Gira a la izquierda. Está enfrente de la escuela.` | finds the bakery |
| `Gira a la izquierda. Gira a la izquierda. Sigue hasta la estación. Está al lado.` | finds the bakery |
| `Gira a la izquierda. Pasa el café que está al lado del mercado.` | passes the lower café |

After `está` or `verás`, she takes a side and any number of descriptions, in any order: `enfrente
del banco`, `al lado del banco`, `entre el banco y el museo`, `antes del banco`, `después del
semáforo`, `en la esquina`, `al final` and `a dos cuadras`. Commas or `y` may join them, in front of
the verb too: `A la derecha y enfrente de la escuela está la panadería` is one clause, unless its
first part answers her question about a turn or a walk. She judges them by the street that she's in.
If nothing fits, she stays and names the first part that leaves no building, with the parts before
it if it's true of the other café. Reply with only a side or descriptions, and she takes those
instead and carries on. `Que está` with one `enfrente`, `al lado` or `entre` picks out a building to
go to, pass or turn by.

By itself, `enfrente` or `al lado` looks back to the last clause that named a building, and refers
to the one that it was about: after `La estación está enfrente del parque`, the station. If you're
now describing that same building, it refers to the one in that clause's descriptions, or with none
there, to an earlier one. That may be on an earlier line, but not in another town or before Ctrl-R.
If there's none, or there are several, she doesn't understand. If the clause took her to, past or
round one café, only that café is meant. One café is never the landmark for the other.

In `Verás al lado el museo`, the museum is what she'll see. She can't take a list of things to see:
of `Verás la estación a la derecha y después la panadería`, she follows the first part and doesn't
understand the rest. Nor does she understand `estás` or `estarás` ("you are", "you'll be"), though
with a building for their subject they're corrected.

`Ahora` and `entonces` may stand inside a clause, as in `La panadería está ahora a tu izquierda`.
Between two whole instructions they mean "then", so `Pasa el café, entonces a la derecha` ends with
a turn, and `Gira a la derecha entonces al final` turns first and then goes to the end.

She doesn't understand `detrás de`, `cerca de`, `delante de`, `a la derecha del banco`, a turn
`enfrente del banco`, or an ordinal inside a description. A place between two commas goes with a
following turn that can take it, so in `Está a la derecha, en la esquina, gira a la derecha` the
corner is where she turns. So it is in `Está a la derecha y en la esquina, a la derecha`.

She can't tell which turn the light belongs to in `Gira a la izquierda, en el semáforo, a la
izquierda`. When a place stands between two commas, after a turn that names no place and before a
second side with no verb, she doesn't understand, and walks none of the three parts. Give the
second turn a verb, such as `gira` or `ve`, and the place goes with that one.

| Key | What it does |
|-|-|
| Enter | Says the directions, hurries her along, or brings the next town once she has arrived |
| Tab, Shift-Tab | Turns the phrase book's pages |
| Up, Down | Brings back earlier directions |
| Page Up, Page Down | Scrolls the conversation |
| Ctrl-G | Suggests the next sentence |
| Ctrl-R, Ctrl-N | Starts this town again, or a new one |
| Esc | Quits |

## Where she may mislead you
These are her known limits. In each, she misreads good Spanish, corrects it into something else, or
says something unhelpful.

- **A building with no de.** After `está`, she takes a building with no `de` for a landmark, since
  that's the likelier slip. So `Está al lado el museo` and `La estación está a la derecha y después
  la panadería` gain a `de`. So do `Verás la estación a la derecha, al lado la panadería` and `Verás
  la panadería a la derecha, enfrente la escuela`.
- **A comma between clauses.** A side or description right after another clause and a comma may go
  with that clause, as `al final` does in `Sigue recto, al final y enfrente de la farmacia está el
  museo`. The order of the descriptions then matters. Use a period.
- **El siguiente and el que está.** These mean a café only if a café was the last thing named, even
  in a description. So `Sigue hasta el siguiente` means a café after `El parque está enfrente de la
  estación y al lado del café`, but with the two descriptions swapped, it's corrected to `la
  siguiente` and means a street. On a new line, `el siguiente` forgets the café in the same way.
- **One café from the other.** One café is never the landmark of a lone `enfrente` or `al lado` for
  the other. In `Pasa el primer café. El segundo café está al lado`, she looks further back.
- **Blocks from a landmark.** In `Está a una cuadra después del parque`, she counts the block from
  where she stands, and not from the park.
- **Phrases that she misreads.** `Luego de la estación` isn't "after the station" to her, and she
  turns before it. She corrects `en seguida` to `en la segunda`, and `en el derecho lado` to `a la
  derecha al lado`. `Perdón` takes nothing back, so `Gira a la derecha, perdón, a la izquierda` is
  two turns. `Está derecho y a la derecha` ends with a turn too.
- **Answers that she misses.** She doesn't take the replies `sí, esta`, `derecho` (to "left or
  right?"), `después, a la derecha` and `sí, gira aquí a la derecha` as the plain answers that they
  look like.
- **The corner past a building.** If `Pasa la estación` ended your last line, or you had to tell her
  which café to pass, `Toma la próxima calle` skips the street that she's at.
- **Cafés that face each other.** With a café on each side of her, she says that she sees only one.
- **A clause that she never got to.** Its building can still be what a later `enfrente` refers to.
- **A tip that doesn't fit.** She rightly corrects `Toma segunda a la derecha` to `la segunda`, but
  her tip is about `la calle`.

## What's proved
These hold in any town, with two limits:
- They start from the clauses that a line was read as, so none of them says that your Spanish was
  read rightly. If she splits your sentence in two, she may walk the first part though the second is
  false, and the order of the parts can then matter.
- Two cafés that face each other count as one landmark, unless the clause has a description.

**Walking**
- She takes the clauses in order, and works out each from where she then stands and the way that she
  then faces. She takes its steps in order too, never jumps, and is always in a street of the town.
- A turn is to her own left or right, and what she sees on each side is what the map has there.
- She follows an instruction if and only if it has just one meaning from where she stands: one
  street or landmark, and for a turn, one corner. Otherwise she asks, and does none of it.
- She stops at what she's sent to, and half a block past what she passes or crosses. She turns
  around on the spot. A "sigue recto" that leads into another clause at most takes her out of a
  corner. Just past a building it takes no step, and the next clause counts the corner that she's
  at.
- A turn before or after something takes the nearest street on that side, and a turn at a building
  takes one of the building's corners.
- She always comes to a stop. She has then arrived if and only if she could follow every clause and
  they ended beside the bakery, which means along one of its edges and not at its corner.

**Descriptions**
- She follows an "está" clause with descriptions only if it leaves her beside the building, and its
  side and every description are true of that building. So a false one never moves her, and she asks
  and gives no thanks.
- If just one building beside her or ahead fits an instruction's descriptions, side, ordinal and
  "aquí", she finds it. If two fit and there's no ordinal, she asks.
- The order of an instruction's descriptions and side doesn't change which building that is.
- When she picks out descriptions to object to, no building beside her or ahead fits all that she
  picked. That she then says just that is only tested. So are her other objections, such as "solo
  veo un café".
- For a lone "enfrente" or "al lado", her memory gives the own building of the last clause in it. If
  that's the one described, it gives the only other that the clause names, nothing if there are
  several, and with no other, what it gave before. Their order makes no difference. It's empty after
  Ctrl-R and in a new town. Which buildings go into her memory, and that the clause gets the one
  that comes out, are only tested.
- If she notes a café as the one that a clause took her to, past or round, it's a café at the one
  spot in the street that the clause could mean. An "está" clause that goes by that café is never
  made true by the other. That she does note one, which of two that face each other, and when a lone
  "enfrente" goes by it, are only tested.

**From a clause to an instruction**
- She uses the clause's own side, count, ordinal, landmark, descriptions, "antes" and "después", and
  never turns to a side that it lacks. If it has two sides, say, or a word that she doesn't know,
  she asks.
- "Esta calle" and "esta esquina" are at the nearest corner.
- "Está aquí" takes her half a block at most, and she follows it only if that leaves her beside the
  building.
- A clause in the form of a phrase book sentence becomes an instruction, whatever its side, count,
  ordinal or landmark. Which other forms do, and whether such a one is a walk or a turn, is only
  tested.

**Replies**
- Whatever you say, she sets off or replies, and she never stops without a word.
- A short answer changes only the gap that she asked about, and fills it with what you said. To
  "before or after?" it may also say which one, as in "antes del segundo", and it may add that a
  building is "aquí". If nothing fitted an "está" clause, the gap is all that it said about where
  the building is. An answer that gives just what she asked for is taken, even behind a "sí" or
  "no", unless it makes nonsense of its clause.
- After an answer she carries on with all the clauses that were waiting, or with any that you added
  in their place. But if the first that you added is nonsense, she drops the whole reply, and her
  question and the clauses behind it are untouched.
- Other directions whose first clause makes sense are taken whole and in order, apart from an
  opening "sí" or "no". If a reply opens with nonsense or has no clause, it leaves her question and
  the clauses behind it untouched. So does a hint.

Working out an instruction's path is proved never to crash. The other proofs don't rule out a crash.

## What's only tested
- Reading the Spanish, splitting it into clauses and correcting it. That takes in which replies are
  answers, nonsense or only polite, what "el segundo" or a lone "enfrente" refers to, what "y",
  "ahora" and "entonces" join, who or what an "está" is about, which turn or "está" a place belongs
  to, and what "sigue recto" or "pasa el banco" settles about the next clause. Different ways to say
  the same thing are compared from every spot in a town, and descriptions are typed in drawn orders.
- That after "pasa el banco" she takes the same street with a "sigue recto" as without.
- Which question she asks, and which parts she names when nothing fits. For this and for the
  reading, she's compared with a separate plain walker: on each kind of order from every spot in two
  towns, on generated directions with and without slips, and in drawn conversations with every kind
  of short answer.
- That she quotes your own words when she doesn't understand, and neither corrects nor walks the
  words around the trouble.
- That each of the 9,999 towns has one bakery, two cafés and two lights, and can be solved from the
  phrase book's first page. The test tries them all.
- The hints, what she says, the screen and the keys.

## What's checked as it runs
That she starts in a street, is told directions only while she's listening, and is moved on only
while she's walking.
