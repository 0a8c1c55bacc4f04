// What two clauses in a row settle for each other, such as how far a "sigue recto" goes.
import ./clause { Clause, Sequel }

pub fn connect(edit first: Clause, edit second: Clause) {
  lead_into(edit first, edit second)

  // Passing a building takes her to the next corner, which is then the first one after it.
  if first.passes_building() { second.counts_here = true }
}

fn lead_into(edit first: Clause, edit second: Clause) {
  // She never leaves a corner that she's to cross, or that's called "esta" or "aquí".
  claim if second.verb is some(:cross | :pass) { first.leads_into != :further_on }
  claim if second.is_here or second.mention()?.rank == :this { first.leads_into != :further_on }

  leads = first.is_open_ended() and not second.is_open_ended() and second.verb != :turn_around
  first.leads_into = if leads { sequel_of(second) } else { none }
  second.is_somewhere_ahead = leads
}

// Going straight rules out turning at the corner where she stands, unless that's named. It doesn't
// rule out crossing it.
fn sequel_of(next: Clause) -> Sequel {
  if next.verb is some(:cross | :pass) or next.is_here or next.mention()?.rank == :this {
    :from_here
  } else {
    :further_on
  }
}

// Puts a clause that an answer has completed in front of the rest. The answer may have changed
// whether it leads into the next one, as "a la derecha" does in "sigue derecha y gira".
pub fn resume(take completed: Clause, take rest: List<Clause>) -> List<Clause> {
  claim is_resumed(result, old completed, old rest)

  if not rest.is_empty() { lead_into(edit completed, edit rest[0]) }
  rest.insert(0, completed)
  rest
}

// Says whether `found` is `first` and then `rest`, with nothing changed but the link between them.
// A turn is "somewhere ahead" only after a clause that has no side, distance or goal of its own.
pub spec fn is_resumed(found: [Clause], first: Clause, rest: [Clause]) -> Bool {
  if rest.size == 0 { return found == [first] }
  found.size == rest.size + 1
    and found[0] == Clause { ..first, leads_into: found[0].leads_into }
    and found[1] == Clause { ..rest[0], is_somewhere_ahead: found[0].leads_into is not none }
    and found[2..] == rest[1..]
    and (found[0].leads_into is none or first.side is none and first.complement is none)
}
