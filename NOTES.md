# Notes

## Open questions
- The spec doesn't say what reaching the bakery means. Here she has to be beside it, on any street that runs along it, when the directions end. Walking past it doesn't count, and nor does its corner.
- The spec doesn't name the learner's language or a kind of Spanish. Help is in English, and both tú and usted are accepted, with the usual words of Spain and Latin America.

## What must always hold
1. Left and right are the visitor's own, from the way that she faces now.
2. She counts streets and looks for landmarks from where she stands, and only ahead. "The second on the right" counts only the streets on her right.
3. She walks along the streets a step at a time, and never through a building or out of town.
4. She never guesses. If a clause is ambiguous or impossible, she does none of it, and asks.
5. Any supported directions that end at the bakery succeed, however roundabout, and no others do.
6. A grammar slip gets a correction, and she goes where the corrected sentence would send her.
7. In every town, the phrase book is enough to get her to the bakery.
