// Phrases that say where a building is. A bearing, such as "enfrente del banco", has no other use.
part of phrases

// Returns what the phrase means after "está". Elsewhere, "antes del banco" says where to turn.
pub fn Phrase.description(self) -> Description? {
  match @part {
    :description(said) => said
    :after_blocks(count) if @wording.starts_with("a ") => :blocks_away(count)
    :mention(Mention {
      preposition: some(preposition),
      rank: none,
      noun: some(noun),
      which: none,
    }) => description_by(preposition, noun)
    else => none
  }
}

table description_by(preposition: Preposition, noun: Noun) -> Description? {
  :before    | :building(place) => :before(:building(place))
  :before    | :light           => :before(:light)
  :after     | :building(place) => :after(:building(place))
  :after     | :light           => :after(:light)
  :at        | :corner          => :at_corner
  :to or :at | :end             => :at_end
  _          | _                => none
}

type Bearing = across_from | next_to | between

// Each has the words that are typed, how they should read, and what they mean.
const bearings: List<(Text, Opening, Bearing)> = [
  ("enfrente", leading("enfrente", "de"), :across_from),
  ("en frente", leading("en frente", "de"), :across_from),
  ("frente", leading("frente", "a"), :across_from),
  ("al lado", leading("al lado", "de"), :next_to),
  ("a el lado", leading("al lado", "de"), :next_to),
  ("a la lado", leading("al lado", "de"), :next_to),
  ("a lado", leading("al lado", "de"), :next_to),
  ("el lado", leading("al lado", "de"), :next_to),
  ("lado", leading("al lado", "de"), :next_to),
  ("junto", leading("junto", "a"), :next_to),
  ("entre", leading("entre", ""), :between),
]

fn leading(take head: Text, take joiner: Text) -> Opening {
  Opening { head, joiner, preposition: none }
}

// A bearing that has been seen and not yet read.
data Sighting { head_size: Size, opening: Opening, description: Description }

fn Reader.bearing_at(self, offset: Size) -> Sighting? {
  if @meaning(offset) is not :particle | :preposition(:to | :at) { return none }
  (typed, opening, bearing) =
    try bearings.first_where(((head, _, _)) => @spelling(offset, head.words().count()) == head)
  head_size = typed.words().count()
  (place, end) = try @building_at(offset + head_size)
  description: Description = match bearing {
    :across_from => :across_from(place)
    :next_to => :next_to(place)
    :between => {
      joint = @past_pause(end)
      if @spelling(joint) != "y" { return none }
      :between(place, (try @building_at(joint + 1)).0)
    }
  }

  Sighting { head_size, opening, description }
}

// If a building is named there with no ordinal, returns it and the offset after it.
fn Reader.building_at(self, offset: Size) -> (Place, Size)? {
  size = @article_size(offset)
  :noun(:building(place)) = @meaning(offset + size) else return none
  if @spelling(offset, size).ends_with("esta") { none } else { (place, offset + size + 1) }
}

fn Reader.read_bearing(edit self) -> Description? {
  Sighting { head_size, opening, description } = try @bearing_at(0)
  slip: Slip = match @spelling(0, 2) {
    "a el" => :contraction("a")
    "a la" => :gender("lado", :masculine)
    else => :wording(opening.head)
  }

  @accept_as(head_size, opening.head, slip)
  @accept_building(opening)
  if description is :between(_, _) {
    @position += @past_pause(0)
    @accept()
    @accept_building(leading("y", ""))
  }

  description
}

// Says whether "que está" and a bearing start there, with or without a comma.
fn Reader.is_which_at(self, offset: Size) -> Bool {
  start = @past_pause(offset)
  @spelling(start) == "que"
    and @meaning(start + 1) is :verb(:be) | :misconjugated(:be, _)
    and @bearing_at(start + 2) is not none
}

fn Reader.read_which(edit self) -> Description? {
  if not @is_which_at(0) { return none }
  @position += @past_pause(0)
  @accept()
  _ = @read_word()
  @read_bearing()
}

// Reads "el que está al lado del banco", which is a café if that's the topic. Except at the start
// of a reply, "la que" is something else.
fn Reader.read_the_one(edit self, opening: Opening) -> Mention? {
  head_size = opening.head.words().count()
  article_size = @article_size(head_size)
  if @topic != :building(:cafe) or not @is_which_at(head_size + article_size) { return none }
  opens_reply = opening.preposition is none and @last_said() is none | some(:answer(_))
  article = @spelling(head_size, article_size)
  if not (article.ends_with("l") or article == "la" and opens_reply) { return none }

  @accept(head_size)
  @accept_article(article_size, opening, "café", :masculine)

  // A correction is shown without the clause before it, unless it's an answer.
  if @implied != @topic { @wording.push("café") }
  Mention { preposition: opening.preposition, noun: @topic, which: @read_which() }
}

fn Reader.accept_building(edit self, opening: Opening) {
  (place, _) = @building_at(0) else panic("a building was just seen here")
  @accept_article(@article_size(0), opening, place.spanish, place.gender)
  @accept()
}
