// The state of the exercise, and what the learner can do to it.
import ./phrase_book
import ./puzzle { TownNumber }
import ./visit { Visit }

pub data App {
  town_number: TownNumber,
  visit: Visit,
  draft: Text = "",
  history: List<Text> = [],
  page: Size = 0,
}

fn visit_to(town_number: TownNumber) -> Visit {
  laid_out = puzzle.generate(town_number)
  Visit.new(laid_out.streets, laid_out.start)
}

pub fn App.new(town_number: TownNumber) -> App { App { town_number, visit: visit_to(town_number) } }

pub fn App.restart(edit self) {
  claim @visit.has_heard_of_nothing()

  @visit = visit_to(@town_number)
}

pub fn App.next_town(edit self) {
  claim @visit.has_heard_of_nothing()

  @town_number = @town_number % puzzle.town_count + 1
  @restart()
}

pub fn App.turn_page(edit self, pages: Int) {
  @page = (@page + pages).floor_mod(phrase_book.pages.size)
}

// While she walks, the draft is kept until the learner has seen where she ends up.
pub fn App.enter(edit self) {
  match @visit.status {
    :walking => @visit.finish_walking()
    :arrived => @next_town()
    :listening | :asking(_) => {
      directions = replace(edit @draft, "")
      if directions.is_blank() { return }
      @visit.tell(directions.trim())
      @history.push(directions)
    }
  }
}
