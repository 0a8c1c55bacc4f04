# Directions for a Stranger

A Spanish exercise for the terminal. A visitor wants the bakery, you type directions from the phrase
book, and she walks exactly where they send her. Left, right and "the second street" are always
hers, from the way that she faces. A grammar slip gets a correction, a mistake of meaning takes her
somewhere else, and if a clause is ambiguous or impossible she stops to ask. What she doesn't
understand, she quotes just as you typed it. If that was your answer, her question stays open.

    stet build
    tmp/main             # a random town
    tmp/main --town 3    # the same town each time

It needs a UTF-8 terminal of at least 80 by 24. This is town 3, where she starts out facing west:

     ┌──── ◄ ────┬───────────────────────◉───────────┐
     │   café    │  parque   ♣  escuela  │ farmacia  │
     │   café    │   park    ♣  school   │ pharmacy  │
     ◉───────────┼───────────┬───────────┼───────────┤
     │   café    │ estación  │ PANADERÍA │   museo   │
     │   café    │  station  │  bakery   │  museum   │
     │  ♣ ♣ ♣ ♣  │  ♣ ♣ ♣ ♣  │  ♣ ♣ ♣ ♣  ├───────────┤
     │  mercado  │   banco   │  iglesia  │   hotel   │
     │  market   │   bank    │  church   │   hotel   │
     └───────────┴───────────┴───────────┴───────────┘

| Type this at the start | And she |
|-|-|
| `Gira a la izquierda y toma la primera calle a la izquierda. Está a la derecha.` | finds the bakery |
| `girar a el izquierda` | turns left, and you're shown `gira a la izquierda` |
| `Da media vuelta y sigue hasta la farmacia.` | ends up at the pharmacy |
| `Gira.` | asks which way, and takes `a la izquierda` as the answer |

| Key | What it does |
|-|-|
| Enter | Says the directions, hurries her along, or brings the next town once she has arrived |
| Tab, Shift-Tab | Turns the phrase book's pages |
| Up, Down | Brings back earlier directions |
| Page Up, Page Down | Scrolls the conversation |
| Ctrl-G | Suggests the next sentence |
| Ctrl-R, Ctrl-N | Starts this town again, or a new one |
| Esc | Quits |

## What's proved
These hold in any town, once a clause has been read as an instruction.
- A turn is to her own left or right, and what she sees on each side is what the map has there.
- The search for a street or a landmark finds a spot exactly when just one could be meant, counting
  from where she stands. When she goes to something, or turns at a street, a corner or a light, it's
  one that fits what she was told.
- She's always in a street, and an instruction's path never skips a step.
- She does none of a clause that she asks about, and never turns to a side that the clause lacks.
- When her directions run out, she has arrived if and only if she's beside the bakery.
- A reply either leaves her question and the clauses behind it untouched, or starts her on a clause
  that makes sense to her. Which replies make sense is only tested.

## What's only tested
- Reading the Spanish, correcting it, and short answers. Generated directions, with and without
  slips, are compared with a separate plain walker.
- That she quotes your own words when she doesn't understand, and neither corrects nor walks the
  words around the trouble.
- Which corner a turn takes when it's at a building, or before or after something, how far "pasa"
  and "cruza" go, and which spots count as beside the bakery.
- That each of the 9,999 towns can be solved from the phrase book. The test tries them all.
- The hints, what she says, the screen and the keys.
