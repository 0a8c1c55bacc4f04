// Grammar slips, and the tip that the learner is given for each.
import ./town { Gender }

pub type Slip =
  | accent(Text)
  | spelling(Text)
  | command(Text)
  | estar
  | gender(noun: Text, Gender)
  | plural(Text)
  | short_ordinal(Text)
  | contraction(Text)
  | wording(Text)

pub fn Slip.tip(self) -> Text {
  match self {
    :accent(word) => "Mind the accents: «{word}»."
    :spelling(word) => "It's spelled «{word}»."
    :command(verb) => "As a command, say «{verb}»."
    :estar => "To say where something is, use «está»."
    :gender(noun, gender) => "«{noun}» is {gender.name}: {gender.article} {noun}."
    :plural(phrase) => "The noun matches its number: «{phrase}»."
    :short_ordinal(stem) => "Before a noun, «{stem}o» shortens to «{stem}»."
    :contraction(preposition) => "«{preposition} el» joins up as «{preposition}l»."
    :wording(phrase) => "The usual phrase is «{phrase}»."
  }
}
