# Reviews

## 2027-01-08, at db0f798

**Tried:** most of the ticket's cases; some 300 lines by hand, around a lone "enfrente", "y", short
answers and the two cafés; 2,500 drawn clauses with their parts in every order; 150,000 jumbled
conversations, also against the program from before the ticket; corrections typed back in; and lines
that repeat a phrase 2,000 times. On an 80 by 24 terminal: the first input of each bug below, a
paste, a resize during a walk, Ctrl-R, Ctrl-N and the last two pages of the phrase book. Nothing
crashed or was slow, and no building was remembered across Ctrl-R or Ctrl-N.

Each input is typed in town 3 after `Gira a la izquierda. Gira a la izquierda.`, which leaves her
between the cafés, facing east.

### Bugs, worst first

1. **A lone "enfrente" or "al lado" takes the building after it as its landmark, and good Spanish is
   "corrected".**
   - Input: `Sigue hasta la escuela. Verás ahí enfrente la panadería.`
   - Right: she arrives with no correction, as she does without "ahí". The ticket says that a lone
     "enfrente" goes with a side or other descriptions and gets no correction, and by rule 9 a
     correction means what was typed.
   - Seen: it's corrected to "verás ahí enfrente de la panadería". Standing beside the bakery, she
     says "no veo ninguna panadería enfrente de la panadería". The same happens after `Sigue hasta
     la estación` with `y verás a la derecha al lado la panadería` or `y verá usted al lado la
     panadería`. With a gender slip, `Verás enfrente el panadería`, it also gains a "de" (rule 6).
   - With any other building, it happens right after the verb too, and can win the town. `Sigue
     hasta la estación. Verás al lado el museo.` is false, so she should stay and ask (rule 14), as
     she does for `Verás el museo al lado`. It's corrected to "verás al lado del museo", and she
     walks to the bakery and gives thanks. And the true `Sigue hasta el parque. Verás enfrente la
     estación.` gets "no veo ninguna panadería enfrente de la estación". NOTES.md takes "está
     enfrente la escuela" for a slip, but after "verás" that building is what she'll see.

2. **"Y" joins a second building to the first one's clause, and the correction changes the
   meaning.**
   - Input: `Verás la estación a la derecha y después la panadería.` ("…and then the bakery")
   - Right: she goes to the station, and then on to the bakery or says that she doesn't understand
     the rest, as she did before the ticket. The sentence is good Spanish and true (rule 9).
   - Seen: it's corrected to "…y después de la panadería", which says the opposite. She stays
     between the cafés and says "no veo ninguna estación después de la panadería".
   - Likewise, `Verás la estación a la derecha y al lado la panadería.` is corrected to "…y al lado
     de la panadería". She stops at the station and asks "¿Y ahora?", with no sign that she missed
     the bakery.

3. **In front of the verb, the order of two descriptions changes where she ends up.**
   - Input: `Al final y enfrente de la farmacia está el museo.`
   - Right: she stops between the pharmacy and the museum, as she does for `Enfrente de la farmacia
     y al final está el museo`, or with a comma for the "y" (rules 15 and 16, and the ticket's "just
     as a comma does").
   - Seen: she walks past the museum to the street's end, and says that she sees no museum opposite
     the pharmacy. The false `Al final y enfrente del parque está la panadería.` moves her there too
     (rule 14). A line under "Other rules" in NOTES.md allows this, but those three must always hold.

4. **"Lado" for "side" is corrected into "next to".**
   - Input: `Sigue hasta la escuela. La panadería está en el derecho lado.`, or `en la derecha
     lado`, which is "on the right side" word for word.
   - Right: a correction to "a la derecha", or else she doesn't understand, as before the ticket and
     as with "al lado derecho" (rule 9).
   - Seen: it's corrected to "está a la derecha al lado". With the bakery on her right, she says "no
     veo ninguna panadería al lado de la escuela".

5. **With a café on each side, she says that she sees only one.**
   - Input: `Ve hasta el segundo café.`, from the phrase book. It's the same from further up the
     street.
   - Right: she takes the two as two, as she does with a description. To `El tercer café está
     enfrente del café` she says "Solo veo 2 cafés".
   - Seen: "Solo veo un café. ¿Qué hago?"

### For the owner to decide
These follow NOTES.md, but could mislead a learner.
- `A la derecha y enfrente de la escuela está la panadería.` is true, but she turns right, into
  another street, and then sees no bakery. With the two parts swapped she arrives (rule 16).
- After `Está a la izquierda.` has made her ask, the false `Enfrente de la escuela y al lado de la
  farmacia está la panadería.` walks her to the bakery before she objects, since its first part is
  taken for an answer. With no question open, she stays (rule 14).
- In `La estación está enfrente del parque. Está al lado.` the landmark is the park, so she objects,
  though most speakers would mean the station.
- A building in a clause that she never got to is still the landmark. After `Sigue hasta la escuela.
  Está a la izquierda. Sigue hasta el museo.`, the reply `enfrente` means the school, but `Está
  enfrente` means the museum.
- `Verás el parque a la izquierda y después la panadería a la derecha.` is corrected to "después de
  la panadería a la derecha", and she takes it as a turn.
- `Está derecho, a la derecha.` finds the bakery. With "y" for the comma she asks "¿Todo derecho, o
  a la derecha?", and after `todo recto` she goes on to turn right.
