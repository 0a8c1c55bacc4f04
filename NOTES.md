# Notes

## What must always hold
A known limit is a case where she falls short of the rule, and stays so for now. README.md gives each by name, under "Where she may mislead you".

1. Left and right are the visitor's own, from the way that she faces now.
2. She counts streets and looks for landmarks from where she stands, and only ahead. The one exception is a landmark inside a description, which may be anywhere along her street. "The second on the right" counts only the streets on her right.
3. She walks along the streets a step at a time, and never through a building or out of town.
4. She never guesses. If a clause is ambiguous or impossible, she does none of it, and asks. (Known limits: "Phrases that she misreads" and "Answers that she misses".)
5. Any supported directions that end at the bakery succeed, however roundabout, and no others do.
6. A grammar slip gets a correction, and she goes where the corrected sentence would send her. (Known limit: "Answers that she misses".)
7. In every town, the phrase book is enough to get her to the bakery.
8. When she doesn't understand, the words that she quotes are the words that were typed.
9. Anything shown as a correction is a clause that she understands, and means what was typed. It never changes what a correct sentence means. (Known limits: "A building with no de", "El siguiente and el que está", "Phrases that she misreads" and "Answers that she misses".)
10. A reply that she can't make sense of changes nothing about where the next answer takes her.
11. "Pasa el banco, sigue recto y toma la segunda…" takes the same street as it does without "sigue recto". (Known limit: "The corner past a building".)
12. Nonsense right after an answer never costs the directions that were waiting. (Known limit: "Answers that she misses".)
13. Whenever the learner says something, she walks or replies.
14. A false description never moves her, and never wins the town. (Known limits: "A comma between clauses" and "Blocks from a landmark".)
15. A true description that fits just one building beside her or ahead always takes her to it. (Known limits: "A comma between clauses", "One café from the other" and "Blocks from a landmark".)
16. The order of a clause's descriptions and side never changes where she ends up, even by way of a later "enfrente" or "al lado". (Known limits: "A comma between clauses" and "El siguiente and el que está".)
17. "Enfrente" or "al lado" never refers to a building that was mentioned in another town, or before the town was started again.

## Other rules
- She has reached the bakery when the directions end beside it, on any street that runs along it. Walking past it doesn't count, and nor does its corner.
- Help is in English. Both tú and usted are accepted, with the usual words of Spain and Latin America.
- A block ends at each corner that has a side street, on either side.
- A plain "gira" is at the corner where she stands, or else the next one. If that has no street on that side, she asks. After a turn she walks half a block into the new street.
- "Sigue recto" needs a distance, a goal or a next clause that gives one. "Sigue recto y gira" is ambiguous if several streets ahead would do.
- "Esta calle", "esta esquina" and a plain "gira aquí" mean the corner where she stands, or else the next one, even after "sigue recto". She understands "esta calle" with a side only in a turn.
- A building fills its block, and she sees it from any street along it. A turn "en el banco" is ambiguous if both of its corners would do.
- If she's already at something that she's told to count, she asks whether it counts, unless only one count is possible. The corner that she reaches by "pasa el banco" counts without asking, but only for the next clause of the same directions.
- If the last thing that she did was to pass a building, a "sigue recto" that only leads into the next clause takes no step, even at the street's end or on a new line. That clause counts her corner without asking, and can mean its light. For a plain "gira", its street is among the choices.
- "Está a la derecha" sends her down her street to the bakery, if it's on that side. If it isn't, she asks, even when it's on her other side or just behind her.
- A building that's said to be "aquí" or "acá", even in a short answer or after "sigue recto", has to be beside her or half a block ahead. Otherwise she stays, says that she doesn't see it here, and asks what to do. She also asks if it's on her other side. "Aquí" doesn't limit a turn that names its place, as in "gira aquí en el semáforo".
- An "está" clause takes any number of descriptions and a side, even in front of its verb. "Verás" and "verá" mean "está". She judges by the street that she's in, and the building has to be beside her or ahead.
- "Estás", "estarás" and "quedas" are slips only if a building is their subject. Otherwise they're about her, and she doesn't understand the clause.
- "Enfrente de" is directly across her street. "Al lado de" is the next block on the same side, either way, even across a side street. "Entre" is on the same side as both, and anywhere between them. "Antes de" and "después de" are anywhere earlier or further on, on either side, and only they may name the light. Either café or light will do, and she doesn't understand an ordinal there.
- "En la esquina", "al final" and "a dos cuadras" mean touching the corner where a turn with those words would be. She doesn't understand "está en la segunda esquina" or "está después de dos cuadras". "Está dos cuadras" is corrected to "a dos cuadras" if the clause ends there or a side comes next.
- "Y" joins an "está" clause's descriptions and side as a comma does, in a short answer too, and a correction keeps it. It still ends the clause before a second side, before "luego" or the like, and before a place or side that a following turn or walk can take, or that a second "está" with none of its own needs. So "y antes del museo, a la derecha" describes the building if its "está" has no side yet, and is a turn if it has.
- In front of "está" or "verás", "y" joins a bare side and descriptions as a comma does. A first part stays apart only if it answers her open question about a turn or a walk, or if it has a side and so does the rest.
- A lone "enfrente", "en frente" or "al lado" is a description, even after "que está" or as a short answer. Its landmark comes from the last clause before it, on any line, that names a building. That's the clause's own building, unless that is the one now being described. Then it's the other building in that clause's descriptions, or with none, she looks further back. If there are several, or there's nothing further back, she doesn't understand. It's settled when it's said, and isn't corrected or spelled out, except that she names it in full if it's false.
- If that landmark is a clause's own café, and the clause took her to, past or round just one, only that one is meant, even from another street, and she objects with "de ese café". A turn before or after a café counts. Either will do if she didn't follow that clause, if it fitted both of two that face each other, or if the café was only in a description.
- An "está" with no subject has the bakery as its own building, and a short answer has the one that she asked about. But a clause or answer that only implies its buildings is passed over. A building counts as named even in a clause that she asked about. It doesn't count in a reply that she drops, or in or behind a clause that she doesn't understand. For a short answer, the clauses that are still waiting don't count either.
- After a "verás" with no other subject, a building behind "enfrente" or "al lado" with no "de" is what she'll see, whatever stands between the verb and those words. After "está" that goes only for the bakery, so "está enfrente la escuela" lacks its "de". She doesn't understand "verás después el museo" or "verás antes el museo".
- Once a "verás" has its building, "y después", "y antes", "y al lado" or "y enfrente" with a building or the light and no "de" ends the clause, and she doesn't understand the rest. So does "después" or "antes" behind a comma. It's still a slip if a later verb takes it, as in "y después el museo, gira a la derecha".
- She doesn't understand "al lado derecho", or a lone "frente" or "junto".
- If both cafés fit, she asks which, even if they face each other. If nothing fits, she names the first side or description that leaves none, in the phrase book's words, and asks what to do, even beside the bakery. "Aquí" and an ordinal are judged before those. If that part is true of the other café, beside her or ahead, she also names all that was judged before it.
- In "el segundo café está al lado del mercado", the ordinal counts cafés as it would with no description, and the one that it picks has to fit. The same goes for "el segundo café que está…".
- When nothing fits an "está" clause, a reply of only a side or descriptions is a short answer, and may say "aquí" too. It replaces the clause's side, descriptions, "que está" and "aquí", and keeps its building and ordinal. A reply with a verb is new directions.
- "Que está" with one "enfrente", "al lado" or "entre" picks out a building, wherever a clause names one outside a description. Asked which café, she takes "el que está…" as a short answer.
- Every town has two cafés and two traffic lights. If she sees both, she asks which.
- An answer to "which café?" can't add a side or a new "después". She doesn't understand it, and her question stays open.
- After a short answer she carries on with the remaining clauses, or with any that follow the answer instead. Whether the answered clause is a "sigue recto" that leads into the next one goes by what it says with the answer in it. Any other directions that she understands replace them, and start from where she is.
- When she asks whether something counts, "sí, también", "sí, claro", "sí, sí" and "no, no" are plain answers, with or without the comma. Anywhere else she doesn't know "también" or "claro".
- To a line of only polite words, joining words or punctuation, she repeats her open question, or else asks again where the bakery is. Nothing else changes, and "vale" isn't a yes.
- Polite words before or after a short answer make no difference, with or without a comma.
- She skips an opening "sí" or "no" that she didn't ask for, so "sí, a la izquierda" is still a short answer.
- If she doesn't understand the first clause of a reply or the one right after a short answer, or doesn't know a word in it, she says so and drops the whole reply, answer included, though the rest of it is still corrected. Her question stays open, with the clauses behind it, however often that happens.
- Her question also stays open if an answer makes nonsense of its clause, as "a la derecha" does of "sigue derecha una cuadra". She then quotes both as they were typed.
- When she doesn't understand, or meets a word that she doesn't know, she quotes the whole stretch between the punctuation marks or joining words on either side, and the rest of any clause that runs on past a comma or a "y". Only capitals, spacing and punctuation differ from what was typed. None of it is corrected or walked. Earlier clauses are followed, and the rest of the line is corrected.
- "Después" is a joining word where it means "then", but not in "después de la tienda". Without its "de", it's corrected to "after" before a building or a light, and at the end of a clause, as in "gira a la derecha después la esquina". It means "then" in "después la segunda calle a la derecha" and "y después al banco". She doesn't understand it where it could be either, as in "después la esquina, gira a la derecha" or "gira a la derecha después dos cuadras".
- She doesn't understand a command with "no", even if it also lacks a side, nor "camino", "giro", "paso" or "cruce" as a noun.
- "Antes", "después" or "primero" at the start of a reply is an answer even with commas or polite words around it, if the sentence ends there or "y" or "luego" comes next. "Después, gira…" is new directions.
- An answer that's only an ordinal, such as "el segundo", may have either gender. With more than polite words in its sentence, it's corrected to agree with what she asked about.
- A masculine ordinal with no noun means a café or a light, if that's what was last named or what she asked about, as in "pasa el café y sigue hasta el siguiente". Otherwise, and always in "toma el segundo", it's a street.
- A clause that's only ambiguous or impossible is quoted in its corrected form.
- A line break in pasted directions counts as a comma.
- A typo of one letter is forgiven in a word of five letters or more, if it can only mean one thing. A few real words, such as "porque" and "mirar", are never taken for typos.
- "Gira derecho" and "sigue derecha" are asked about and not corrected, since either "straight" or "right" could be meant. If the clause also says "izquierda", she doesn't understand it. In "está derecho, a la izquierda" it's simply "straight".
- "Da (la) vuelta" turns her around, but with a side right after it, it's a plain turn. With a comma between them it could be either, so she doesn't understand.
- A place between two commas goes with a following turn that has a verb, such as "gira" or "ve a la izquierda". A description stays with its "está" if that turn can't take it, or has a place already. After a turn that has its side but names no place, or an "está" that has its side, and before a side with no verb or place of its own, it could belong to either. She then doesn't understand, quotes all three parts and walks none of them.
- "Giras" and "sigues" are followed, with a tip that gives the command form.
- "Por último" joins clauses as "finalmente" does, except right before a noun, where "último" means "last". It's the only joining word whose slips get a tip, which comes with the next clause, or else the last.
- "Segundo", "tercero" and so on only number the steps when they open a clause and its verb comes next, as in "Segundo, gira a la derecha". A colon or polite words may come between. "Primero" also does so inside a clause or at its end.
- A number by itself is a count of blocks only in answer to "how many blocks?". So she doesn't understand a list that's numbered "1.", "2.".
- "Luego" and the like don't end a clause between "gira", "toma", "cruza" or "pasa" and what that verb needs, as in "gira luego a la derecha".
- "Ahora" and "entonces" don't part any verb from its building, side or place, with or without commas, and they join an "está" clause's side and descriptions as "y" does. They mean "then" after "y", after a short answer, and between two whole instructions, as in "sigue hasta el banco, entonces a la derecha" or "gira a la derecha entonces al final". A place or side with no verb isn't a whole instruction in front of a turn or an "está" that can take it.
