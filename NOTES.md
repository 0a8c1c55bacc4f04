# Notes

## What must always hold
A known limit is a case where she falls short of the rule, and stays so for now. README.md gives each by name, under "Where she may mislead you".

1. Left and right are the visitor's own, from the way that she faces now.
2. She counts streets and looks for landmarks from where she stands, and only ahead. The one exception is a landmark inside a description, which may be anywhere along her street. "The second on the right" counts only the streets on her right.
3. She walks along the streets a step at a time, and never through a building or out of town.
4. She never guesses. If a clause is ambiguous or impossible, she does none of it, and asks. (Known limits: "Phrases that she misreads" and "Answers that she misses".)
5. Any supported directions that end at the bakery succeed, however roundabout, and no others do.
6. A grammar slip gets a correction, and she goes where the corrected sentence would send her. (Known limit: "Answers that she misses".)
7. In every town, the phrase book is enough to get her to the bakery.
8. When she doesn't understand, the words that she quotes are the words that were typed.
9. Anything shown as a correction is a clause that she understands, and means what was typed. It never changes what a correct sentence means. (Known limits: "A building with no de", "El siguiente and el que está", "Phrases that she misreads" and "Answers that she misses".)
10. A reply that she can't make sense of changes nothing about where the next answer takes her.
11. "Pasa el banco, sigue recto y toma la segunda…" takes the same street as it does without "sigue recto". (Known limit: "The corner past a building".)
12. Nonsense right after an answer never costs the directions that were waiting. (Known limit: "Answers that she misses".)
13. Whenever the learner says something, she walks or replies.
14. A false description never moves her, and never wins the town. (Known limits: "A comma between clauses" and "Blocks from a landmark".)
15. A true description that fits just one building beside her or ahead always takes her to it. (Known limits: "A comma between clauses", "One café from the other" and "Blocks from a landmark".)
16. The order of a clause's descriptions and side never changes where she ends up, even by way of a later "enfrente" or "al lado". (Known limits: "A comma between clauses" and "El siguiente and el que está".)
17. "Enfrente" or "al lado" never refers to a building that was mentioned in another town, or before the town was started again.

## Other rules
These add to what SPEC.md and README.md say.

### Walking and counting
- A block ends at each corner that has a side street, on either side. A building fills its block, and she sees it from any street along it.
- A plain "gira" is at the corner where she stands, or else the next one, and she asks if that has no street on that side. "Esta calle", "esta esquina" and a plain "gira aquí" mean that same corner, even after "sigue recto". She understands "esta calle" with a side only in a turn, and "aquí" doesn't limit a turn that names its place. After a turn she walks half a block into the new street.
- "Sigue recto" needs a distance, a goal or a next clause that gives one. "Sigue recto y gira" is ambiguous if several streets ahead would do, and so is a turn "en el banco" if both of its corners would.
- If she's already at something that she's told to count, she asks whether it counts, unless only one count is possible. The corner that she reaches by "pasa el banco" counts without asking, but only for the next clause of the same directions. A "sigue recto" that only leads into another clause keeps that corner for it, even at the street's end or on a new line. That clause can then mean the corner's light, and for a plain "gira", the corner's street is among the choices.
- "Da (la) vuelta" turns her around, but with a side right after it, it's a plain turn. With a comma between them it could be either, so she doesn't understand.
- "Gira derecho" and "sigue derecha" are asked about and not corrected, since either "straight" or "right" could be meant. If the clause also says "izquierda", she doesn't understand it. In "está derecho, a la izquierda" it's simply "straight".

### Where a building is
- "Enfrente de" is directly across her street. "Al lado de" is the next block on the same side, either way, even across a side street. "Entre" is on the same side as both, and anywhere between them. "Antes de" and "después de" are anywhere earlier or further on, on either side, and only they may name the light. Either café or light will do as a landmark.
- "En la esquina", "al final" and "a dos cuadras" mean touching the corner where a turn with those words would be. She doesn't understand "está en la segunda esquina", "está en dos cuadras" or "está después de dos cuadras". "Está dos cuadras" is corrected to "a dos cuadras" if the clause ends there or a side comes next.
- A building that's said to be "aquí" or "acá", even in a short answer or after "sigue recto", has to be beside her or half a block ahead. Otherwise she says that she doesn't see it here. If a building is only on her other side or just behind her, she asks too.
- In "el segundo café está al lado del mercado" or "el segundo café que está…", the ordinal counts cafés as it would with no description, and the one that it picks has to fit. With no ordinal, she asks which if both fit, even if they face each other. "Que está" can follow any building that's named outside a description.
- If nothing fits, she names the first side or description that leaves no building, in the phrase book's words, and asks what to do, even beside the bakery. "Aquí" and an ordinal are judged before those. If that part is true of the other café, beside her or ahead, she also names all that was judged before it.
- "Verás" and "verá" mean "está". If they have no other subject, a building behind "enfrente" or "al lado" with no "de" is what she'll see, as in "verás al lado el museo", whatever stands between the verb and those words. After "está" that goes only for the bakery. She doesn't understand "verás después el museo" or "verás antes el museo".

### A lone "enfrente" or "al lado"
- It's a description, also as "en frente", after "que está" or as a short answer. Its landmark is settled when it's said, and isn't corrected or spelled out, except that she names it in full if it's false. If it has no landmark, she doesn't understand. Nor does she understand "al lado derecho", or a lone "frente" or "junto".
- Her memory takes each clause that names a building, even one that she asked about, and passes over a clause or answer that only implies its buildings. An "está" with no subject is about the bakery, and a short answer is about the building that she asked about. A building doesn't count in a reply that she drops, or in or behind a clause that she doesn't understand. For a short answer, the clauses that are still waiting don't count either.
- If just one café is meant, it's meant even from another street, and she objects with "de ese café". A turn before or after a café singles it out too. Either will do if she didn't follow the café's clause, if that fitted both of two that face each other, or if the café was only in a description.

### Where a clause ends
- A place between two commas goes with a following turn that has a verb, such as "gira" or "ve a la izquierda". A description stays with its "está" if that turn can't take it, or has a place already. She doesn't understand a place that comes after a turn with a side and no place, or an "está" with a side, and before a side with no verb or place of its own. She then quotes all three parts. A line break in pasted directions counts as a comma.
- After "está", and in a short answer about where a building is, "y" joins descriptions and a side as a comma does, and a correction keeps it. It still ends the clause before a second side, before "luego" or the like, and before a place or side that a following turn or walk can take, or that a second "está" with none of its own needs. So "y antes del museo, a la derecha" describes the building if its "está" has no side yet, and is a turn if it has. In front of the verb, a first part stays apart only if it answers her open question about a turn or a walk, or if it has a side and so does the rest.
- Once a "verás" has its building, "y después", "y antes", "y al lado" or "y enfrente" with a building or the light and no "de" starts a list of things to see, which ends the clause. So does "después" or "antes" behind a comma. It's still a slip if a later verb takes it, as in "y después el museo, gira a la derecha".
- "Ahora" and "entonces" don't part any verb from its building, side or place, with or without commas, and they join descriptions and a side as "y" does. They mean "then" after "y", after a short answer, and between two whole instructions, as in "gira a la derecha entonces al final". A place or side with no verb isn't a whole instruction in front of a turn or an "está" that can take it.
- "Luego" and the like end a clause, except between "gira", "toma", "cruza" or "pasa" and what that verb needs. "Por último" is one of them, except right before a noun, where "último" means "last".
- "Después" means "then" in "después la segunda calle a la derecha" and "y después al banco", and never in "después de la tienda". Without its "de", it's corrected to "after" before a building or a light, and at the end of a clause, as in "gira a la derecha después la esquina". She doesn't understand it where it could be either, as in "después la esquina, gira a la derecha" or "gira a la derecha después dos cuadras".
- "Segundo", "tercero" and so on only number the steps when they open a clause and its verb comes next, as in "Segundo, gira a la derecha". A colon or polite words may come between. "Primero" also does so inside a clause or at its end. A number by itself is a count of blocks only in answer to "how many blocks?", so she doesn't understand a list that's numbered "1.", "2.".

### Short answers
- Polite words around a short answer make no difference, with or without a comma. When she asks whether something counts, "sí, también", "sí, claro", "sí, sí" and "no, no" are plain answers, with or without the comma. Anywhere else she doesn't know "también" or "claro".
- To a line of only polite words, joining words or punctuation, she repeats her open question, or else asks again where the bakery is. Nothing else changes, and "vale" isn't a yes.
- "Antes", "después" or "primero" at the start of a reply is an answer even with commas around it, if the sentence ends there or "y" or "luego" comes next. "Después, gira…" is new directions, and so is any other reply that opens with a clause that has a verb.
- Asked which café, she takes an ordinal or "el que está…". The answer can't add a side or a new "después", or she doesn't understand it.
- When nothing fits an "está" clause, the answer may say "aquí" too. It replaces the clause's side, descriptions, "que está" and "aquí", and keeps its building and ordinal.
- Whether an answered clause is a "sigue recto" that leads into the next one goes by what it says with the answer in it.

### Corrections
- A typo of one letter is forgiven in a word of five letters or more, if it can only mean one thing. A few real words, such as "porque" and "mirar", are never taken for typos.
- "Giras" and "sigues" are followed, with a tip that gives the command form.
- "Por último" is the only word between two clauses whose slips get a tip, which comes with the next clause, or else the last.
- A masculine ordinal with no noun means a café or a light, if that's what was last named or what she asked about, as in "pasa el café y sigue hasta el siguiente". Otherwise, and always in "toma el segundo", it's a street. An answer that's only an ordinal may have either gender, but with more than polite words in its sentence, it's corrected to agree with what she asked about.

### When she doesn't understand
- She doesn't understand a command with "no", even if it also lacks a side, nor "camino", "giro", "paso" or "cruce" as a noun.
- Whether the trouble is a clause or a word that she doesn't know, she quotes the whole stretch between the punctuation marks or joining words on either side, and the rest of any clause that runs on past a comma or a "y". Only capitals, spacing and punctuation differ from what was typed. She follows the clauses before it. The rest of the line is corrected, even in a reply that she drops. A clause that's only ambiguous or impossible is quoted in its corrected form.
- If an answer makes nonsense of its clause, as "a la derecha" does of "sigue derecha una cuadra", she quotes both as they were typed, and her question stays open.
