# Reviews

## 2027-01-08, at db0f798

**Tried:** most of the ticket's cases; some 300 lines by hand, around a lone "enfrente", "y", short
answers and the two cafés; 2,500 drawn clauses with their parts in every order; 150,000 jumbled
conversations, also against the program from before the ticket; corrections typed back in; and lines
that repeat a phrase 2,000 times. On an 80 by 24 terminal: the first input of each bug below, a
paste, a resize during a walk, Ctrl-R, Ctrl-N and the last two pages of the phrase book. Nothing
crashed or was slow, and no building was remembered across Ctrl-R or Ctrl-N.

Each input is typed in town 3 after `Gira a la izquierda. Gira a la izquierda.`, which leaves her
between the cafés, facing east.

### Bugs, worst first

1. **A lone "enfrente" or "al lado" takes the building after it as its landmark, and good Spanish is
   "corrected".**
   - Input: `Sigue hasta la escuela. Verás ahí enfrente la panadería.`
   - Right: she arrives with no correction, as she does without "ahí". The ticket says that a lone
     "enfrente" goes with a side or other descriptions and gets no correction, and by rule 9 a
     correction means what was typed.
   - Seen: it's corrected to "verás ahí enfrente de la panadería". Standing beside the bakery, she
     says "no veo ninguna panadería enfrente de la panadería". The same happens after `Sigue hasta
     la estación` with `y verás a la derecha al lado la panadería` or `y verá usted al lado la
     panadería`. With a gender slip, `Verás enfrente el panadería`, it also gains a "de" (rule 6).
   - With any other building, it happens right after the verb too, and can win the town. `Sigue
     hasta la estación. Verás al lado el museo.` is false, so she should stay and ask (rule 14), as
     she does for `Verás el museo al lado`. It's corrected to "verás al lado del museo", and she
     walks to the bakery and gives thanks. And the true `Sigue hasta el parque. Verás enfrente la
     estación.` gets "no veo ninguna panadería enfrente de la estación". NOTES.md takes "está
     enfrente la escuela" for a slip, but after "verás" that building is what she'll see.

2. **"Y" joins a second building to the first one's clause, and the correction changes the
   meaning.**
   - Input: `Verás la estación a la derecha y después la panadería.` ("…and then the bakery")
   - Right: she goes to the station, and then on to the bakery or says that she doesn't understand
     the rest, as she did before the ticket. The sentence is good Spanish and true (rule 9).
   - Seen: it's corrected to "…y después de la panadería", which says the opposite. She stays
     between the cafés and says "no veo ninguna estación después de la panadería".
   - Likewise, `Verás la estación a la derecha y al lado la panadería.` is corrected to "…y al lado
     de la panadería". She stops at the station and asks "¿Y ahora?", with no sign that she missed
     the bakery.

3. **In front of the verb, the order of two descriptions changes where she ends up.**
   - Input: `Al final y enfrente de la farmacia está el museo.`
   - Right: she stops between the pharmacy and the museum, as she does for `Enfrente de la farmacia
     y al final está el museo`, or with a comma for the "y" (rules 15 and 16, and the ticket's "just
     as a comma does").
   - Seen: she walks past the museum to the street's end, and says that she sees no museum opposite
     the pharmacy. The false `Al final y enfrente del parque está la panadería.` moves her there too
     (rule 14). A line under "Other rules" in NOTES.md allows this, but those three must always hold.

4. **"Lado" for "side" is corrected into "next to".**
   - Input: `Sigue hasta la escuela. La panadería está en el derecho lado.`, or `en la derecha
     lado`, which is "on the right side" word for word.
   - Right: a correction to "a la derecha", or else she doesn't understand, as before the ticket and
     as with "al lado derecho" (rule 9).
   - Seen: it's corrected to "está a la derecha al lado". With the bakery on her right, she says "no
     veo ninguna panadería al lado de la escuela".

5. **With a café on each side, she says that she sees only one.**
   - Input: `Ve hasta el segundo café.`, from the phrase book. It's the same from further up the
     street.
   - Right: she takes the two as two, as she does with a description. To `El tercer café está
     enfrente del café` she says "Solo veo 2 cafés".
   - Seen: "Solo veo un café. ¿Qué hago?"

### For the owner to decide
These follow NOTES.md, but could mislead a learner.
- `A la derecha y enfrente de la escuela está la panadería.` is true, but she turns right, into
  another street, and then sees no bakery. With the two parts swapped she arrives (rule 16).
- After `Está a la izquierda.` has made her ask, the false `Enfrente de la escuela y al lado de la
  farmacia está la panadería.` walks her to the bakery before she objects, since its first part is
  taken for an answer. With no question open, she stays (rule 14).
- In `La estación está enfrente del parque. Está al lado.` the landmark is the park, so she objects,
  though most speakers would mean the station.
- A building in a clause that she never got to is still the landmark. After `Sigue hasta la escuela.
  Está a la izquierda. Sigue hasta el museo.`, the reply `enfrente` means the school, but `Está
  enfrente` means the museum.
- `Verás el parque a la izquierda y después la panadería a la derecha.` is corrected to "después de
  la panadería a la derecha", and she takes it as a turn.
- `Está derecho, a la derecha.` finds the bakery. With "y" for the comma she asks "¿Todo derecho, o
  a la derecha?", and after `todo recto` she goes on to turn right.

## 2027-01-08, at fd8d134

The code is the same as in the review above, so this one looks at the older parts.

**Tried:** some 400 lines and conversations by hand, around turns, counts, "ahora" and "luego", huge
numbers, and replies to her questions about sides, distances and counting; 300 everyday words, to
see which pass for typos; 67,000 pairs of clauses, joined by a period, a comma, "y", "luego" and
"después"; and the hints, followed to the bakery from every spot in 40 towns. On a terminal: every
bug below, bad options, Ctrl-N in town 9999, Up and Down over a draft, scrolling, a paste with
control and wide characters, and a window that's too small. Nothing crashed or was slow, and I found
no fault in the hints, the screen or the keys.

Each input is typed at the start of town 3. EAST stands for `Gira a la izquierda. Gira a la
izquierda.`, which leaves her between the cafés, facing east.

### Bugs, worst first

1. **"Ahora" or "entonces" cuts a clause in two, and she walks the pieces as directions.**
   - Input: EAST `Toma la segunda calle a la derecha. La panadería está ahora a tu izquierda.`
   - Right: she's beside the bakery and gives thanks, as she does for `Ahora la panadería está a tu
     izquierda`, or at worst she doesn't understand. Nothing here tells her to turn.
   - Seen: she asks "¿A la izquierda o a la derecha?", though she was told. After `a la izquierda`
     she takes "a tu izquierda" as a turn, leaves the bakery, and ends up outside the church.
   - Likewise, EAST `Camina una cuadra y ahí, entonces, gira a la derecha.` should take the first
     street, as it does without "entonces". She walks on to the bakery, takes the third street, and
     gives thanks, with no question or correction (rules 4 and 5).

2. **After a short answer, "pasa" no longer counts its corner, and she skips a street.**
   - Input: `Gira a la izquierda. Sigue hasta el final. Da media vuelta. Pasa el café.`, and when
     she asks which, `El primero. Toma la próxima calle a la derecha.`
   - Right: she turns between the cafés. She does so for `…Pasa el primer café. Toma la próxima
     calle a la derecha.`, and for the reply `El primero. Sigue recto y toma la próxima calle a la
     derecha.` By rule 11, "sigue recto" makes no difference to the street.
   - Seen: without a word, she passes that street and the second café, and takes the top street.

3. **On a new line, "el siguiente" forgets the café, and good Spanish is "corrected".**
   - Input: `Gira a la izquierda. Verás el café aquí.`, and then `Sigue hasta el siguiente.`
   - Right: she goes to the next café with no correction, as she does if it's all on one line. By
     NOTES.md, a masculine ordinal means a café "if that's what was last named" (also rule 9).
   - Seen: it's corrected to "sigue hasta la siguiente", with "«calle» is feminine", and she stops
     at the light.

4. **"Estás" and "estarás" ("you are", "you'll be") are corrected into claims about the bakery.**
   - Input: EAST `Sigue hasta la estación. Ahora estás al lado de la estación.`
   - Right: she stays at the station, whether or not she understands. The sentence is good Spanish,
     and about her (rules 5 and 9).
   - Seen: it's corrected to "está al lado de la estación". She walks on to the bakery, which was
     never mentioned, and gives thanks.
   - EAST `Sigue hasta la escuela y estarás al lado de la panadería.` is true, but gets "It's
     spelled «estará»" and "no veo ninguna panadería al lado de la panadería".

5. **"En seguida" ("right away") is corrected to "en la segunda".**
   - Input: EAST `Gira en seguida a la derecha.`
   - Right: she takes the first street, or asks what the word means, as she does for "enseguida".
     It's a real phrase and not a typo (rule 9).
   - Seen: it's corrected to "gira en la segunda a la derecha". She takes the second street, and
     gives thanks.

6. **The answers "esta" and "derecho" are taken for new directions, and cost those that were
   waiting.**
   - Input: EAST `Camina una cuadra. Toma la primera calle a la derecha. Gira a la izquierda.`, and
     to "¿Cuento esta calle también?", `Sí, esta.` ("Yes, this one.")
   - Right: she takes both turns, as after `Sí.`, or doesn't understand and keeps her question, as
     after `Sí, esta calle.` (rules 9 and 12).
   - Seen: it's corrected to "está", with "Mind the accents". She takes one turn, forgets the other,
     and asks "«está»… ¿A la izquierda o a la derecha?". The reply `esta` to "¿La primera, la
     segunda…?" is misread in the same way.
   - After EAST `Toma la segunda calle. Está a la izquierda.` she asks which side. The reply
     `derecho` should be corrected, as `izquierdo` is, or asked about, as "gira derecho" is (rules 4
     and 6). She drops both clauses and asks how many blocks, and `a la derecha` then takes her into
     the first street.

7. **She turns before the building when told to turn "luego de" (after) it.**
   - Input: EAST `Gira a la derecha luego de la estación.`
   - Right: she turns after the station, as for "después de", since NOTES.md accepts the usual words
     of Latin America. Or else she quotes the whole clause and stays (rule 4).
   - Seen: she turns into the street before the station, and only then doesn't understand «de la
     estación».

8. **A tip gives a phrase that's in neither the sentence nor its correction.**
   - Input: EAST `Toma segunda a la derecha.`
   - Right: a tip about "la segunda".
   - Seen: the correction "toma la segunda a la derecha" comes with "The usual phrase is «la
     calle»".

### For the owner to decide
These follow NOTES.md or README.md, but could mislead a learner. Each begins with EAST.
- After `En la estación, gira a la derecha.` she asks "¿Antes o después de la estación?". The reply
  `después, a la derecha` or `gira después a la derecha` is new directions, so she turns *before* it.
- After `Camina una cuadra. Toma la primera calle a la derecha.` she asks whether this street
  counts. `Sí, gira aquí a la derecha.` makes her turn right twice.
- After `Pasa la estación.`, a new line `Toma la próxima calle a la derecha.` skips the street that
  she's at, but with `Sigue recto y` in front she takes it. So going straight on makes her turn
  sooner (rule 11).
- "A una cuadra después del parque" is read as two descriptions, so the blocks count from her and
  not from the park. The true `Está a una cuadra después del parque.` is refused, and the false `Está
  a tres cuadras después del parque.` wins the town (rules 14 and 15).
- "Perdón" is only polite, so `Gira a la derecha, perdón, a la izquierda.` is two turns, and not a
  learner taking the first one back.
