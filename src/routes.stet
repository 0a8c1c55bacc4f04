// Finds directions to the bakery, by trying sentences from the phrase book on the visitor herself.
import ./clauses
import ./geometry { Pose }
import ./meaning
import ./town { Town }
import ./walker { Instruction }

// Where several would do, the earlier is preferred.
const sentences: List<Text> = [
  "Está a la izquierda.",
  "Está a la derecha.",
  "Gira a la izquierda.",
  "Gira a la derecha.",
  "Toma la primera calle a la izquierda.",
  "Toma la primera calle a la derecha.",
  "Toma la segunda calle a la izquierda.",
  "Toma la segunda calle a la derecha.",
  "Toma la tercera calle a la izquierda.",
  "Toma la tercera calle a la derecha.",
  "Toma la cuarta calle a la izquierda.",
  "Toma la cuarta calle a la derecha.",
  "Camina una cuadra.",
  "Da media vuelta.",
]

const instructions: List<Instruction> = sentences.map(sentence => {
  meaning.instruction(clauses.read(sentence)[0]) catch _ {
    panic("she doesn't understand {sentence}")
  }
})

// Returns the fewest of those sentences that end by pointing out the bakery.
pub fn to_bakery(streets: Town, start: Pose) -> List<Text>? {
  var seen = Set.of([start]), queue = Deque<(Pose, List<Text>)>()
  queue.push_back((start, []))
  while queue.pop_front() is some((from, said)) {
    for index, instruction in instructions {
      steps = walker.follow(streets, from, instruction) catch _ { continue }
      route = said + [sentences[index]]
      if instruction is :go_to(goal) and goal.feature is :building_on(:bakery, _) { return route }
      to = steps.last() else from
      if seen.has(to) { continue }
      seen.add(to)
      queue.push_back((to, route))
    }
  }

  none
}
