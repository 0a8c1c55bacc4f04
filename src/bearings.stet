// Phrases that say where a building is. A bearing, such as "enfrente del banco", has no other use.
part of phrases

// Returns what the phrase means after "está". Elsewhere, "antes del banco" says where to turn.
pub fn Phrase.description(self) -> Description? {
  match @part {
    :description(said) => said
    :after_blocks(count, :to) => :blocks_away(count)
    :mention(Mention {
      preposition: some(preposition),
      rank: none,
      noun: some(noun),
      which: none,
    }) => description_by(preposition, noun)
    else => none
  }
}

// Returns the buildings that it names in a description. A landmark that's only implied isn't one.
pub fn Phrase.landmarks(self) -> List<Building> {
  match @part {
    :description(said) | :mention(Mention { which: some(said), .. }) if not @refers_back =>
      landmarks_in(said)
    else => []
  }
}

fn landmarks_in(description: Description) -> List<Building> {
  match description {
    :across_from(:building(building))
      | :next_to(:building(building))
      | :before(:building(building))
      | :after(:building(building)) => [building]
    :between(one, other) => [one, other]
    else => []
  }
}

// Gives a lone "enfrente" or "al lado" its landmark. If there's none, she can't use the phrase.
pub fn Phrase.refer_back(edit self, memory: Memory, subject: Building) {
  :description(lone) | :mention(Mention { which: some(lone), .. }) = @part else return
  if not lone.is_lone() { return }
  landmark = memory.landmark_for(subject) else {
    @part = :stray
    return
  }

  said: Description = if lone is :next_to(_) { :next_to(landmark) } else { :across_from(landmark) }
  if edit @part is :mention(mention) { mention.which = said } else { @part = :description(said) }
  @refers_back = true
}

table description_by(preposition: Preposition, noun: Noun) -> Description? {
  :before    | :building(building) => :before(:building(building))
  :before    | :light              => :before(:light)
  :after     | :building(building) => :after(:building(building))
  :after     | :light              => :after(:light)
  :at        | :corner             => :at_corner
  :to or :at | :end                => :at_end
  _          | _                   => none
}

type Bearing = across_from | next_to | between

// Each has the words that are typed, how they should read, and what they mean.
const bearings: List<(Text, Opening, Bearing)> = [
  ("enfrente", leading("enfrente", "de"), :across_from),
  ("en frente", leading("en frente", "de"), :across_from),
  ("frente", leading("frente", "a"), :across_from),
  ("al lado", leading("al lado", "de"), :next_to),
  ("a el lado", leading("al lado", "de"), :next_to),
  ("a la lado", leading("al lado", "de"), :next_to),
  ("a lado", leading("al lado", "de"), :next_to),
  ("el lado", leading("al lado", "de"), :next_to),
  ("lado", leading("al lado", "de"), :next_to),
  ("junto", leading("junto", "a"), :next_to),
  ("entre", leading("entre", ""), :between),
]

fn leading(take head: Text, take joiner: Text) -> Opening {
  Opening { head, joiner, preposition: none }
}

// A bearing that has been seen and not yet read.
data Sighting { head_size: Size, opening: Opening, description: Description }

// If a bearing starts there, returns how many words its head has, how it opens and what it means.
fn Reader.head_at(self, offset: Size) -> (Size, Opening, Bearing)? {
  if @meaning(offset) is not :particle | :preposition(:to | :at) { return none }
  (typed, opening, bearing) =
    try bearings.first_where(((head, _, _)) => @spelling(offset, head.words().count()) == head)
  (typed.words().count(), opening, bearing)
}

fn Reader.bearing_at(self, offset: Size) -> Sighting? {
  (head_size, opening, bearing) = try @head_at(offset)
  (building, end) = try @building_at(offset + head_size)
  description: Description = match bearing {
    :across_from => :across_from(:building(building))
    :next_to => :next_to(:building(building))
    :between => {
      joint = @past_pause(end)
      if @spelling(joint) != "y" { return none }
      :between(building, (try @building_at(joint + 1)).0)
    }
  }

  Sighting { head_size, opening, description }
}

// If a building is named there with no ordinal, returns it and the offset after it.
fn Reader.building_at(self, offset: Size) -> (Building, Size)? {
  size = @article_size(offset)
  :noun(:building(building)) = @meaning(offset + size) else return none
  if @article(offset) == :esta { none } else { (building, offset + size + 1) }
}

fn Reader.accept_head(edit self, head_size: Size, opening: Opening) {
  slip: Slip = match @spelling(0, 2) {
    "a el" => :contraction("a")
    "a la" => :gender("lado", :masculine)
    else => :wording(opening.head)
  }

  @accept_as(head_size, opening.head, slip)
}

fn Reader.read_bearing(edit self) -> Description? {
  Sighting { head_size, opening, description } = try @bearing_at(0)
  @accept_head(head_size, opening)
  @accept_building(opening)
  if description is :between(_, _) {
    @position += @past_pause(0)
    @accept()
    @accept_building(leading("y", ""))
  }

  description
}

// Says whether "enfrente" or "al lado" stands there with no sign of a landmark. "Frente" and
// "junto" can't, and "al lado derecho" is something else.
fn Reader.is_lone_bearing_at(self, offset: Size) -> Bool {
  (head_size, opening, bearing) = @head_at(offset) else return false
  next = offset + head_size
  opening.joiner == "de"
    and @spelling(next) is not "de" | "del"
    and @meaning(next + @article_size(next)) is not :noun(:building(_)) | :ordinal(_, _)
    and not (bearing is :next_to and @side_opening_size(next) == 0)
}

// If "enfrente", "al lado", "antes" or "después" comes next and then a building or the light, with
// no "de" or "a" between them, returns that and the offset after it.
fn Reader.bare_landmark(self) -> (Noun, Size)? {
  var size = match @head_at(0) {
    some((head_size, opening, _)) if opening.joiner == "de" => head_size
    none if @meaning(0) is :preposition(:before | :after) => 1
    else => return none
  }

  if @spelling(size) is "el" | "la" { size += 1 }
  if @meaning(size) is :ordinal(_, _) { size += 1 }
  :noun(noun) = @meaning(size) else return none
  if noun is :light | :building(_) { (noun, size + 1) } else { none }
}

// In "verás enfrente el museo" no "de" is missing, since nothing else could be the subject.
fn Reader.is_bearing_before_subject(self) -> Bool {
  if @context.awaited is none or @head_at(0) is none { return false }
  some((:building(building), end)) = @bare_landmark() else return false
  (@context.awaited == :any_building or building is :bakery)
    and @building_at(end) is none
    and @be_at(end) is none
}

fn Reader.read_lone_bearing(edit self) -> Part? {
  if not @is_lone_bearing_at(0) and not @is_bearing_before_subject() { return none }
  :description(@accept_lone_bearing())
}

fn Reader.accept_lone_bearing(edit self) -> Description {
  (head_size, opening, bearing) = @head_at(0) else panic("a bearing was just seen here")
  @accept_head(head_size, opening)
  if bearing is :next_to { :next_to(:unsaid) } else { :across_from(:unsaid) }
}

// If "que está" and a bearing start there, with or without a comma, returns the offsets of "que"
// and of the verb.
fn Reader.which_at(self, offset: Size) -> (Size, Size)? {
  que = @past_pause(offset)
  if @spelling(que) != "que" { return none }
  verb = try @be_at(que + 1)
  bearing = @rest_after_verb(verb + 1)
  if @bearing_at(bearing) is not none or @is_lone_bearing_at(bearing) { (que, verb) } else { none }
}

fn Reader.read_which(edit self) -> Description? {
  (que, verb) = try @which_at(0)
  start = @position
  @position = start + que
  @accept()
  @position = start + verb
  _ = @read_word()
  if @is_lone_bearing_at(0) { @accept_lone_bearing() } else { @read_bearing() }
}

// Reads "el que está al lado del banco", which is a café if that's the topic. Except at the start
// of a reply, "la que" is something else.
fn Reader.read_the_one(edit self, opening: Opening) -> Mention? {
  head_size = opening.head.words().count()
  article_size = @article_size(head_size)
  if @context.topic != :building(:cafe) or @which_at(head_size + article_size) is none {
    return none
  }

  opens_reply = opening.preposition is none and @last_said() is none | some(:answer(_))
  is_bare_la = @spelling(head_size, article_size) == "la"
  if not (@article(head_size) == :el or is_bare_la and opens_reply) { return none }

  @accept(head_size)
  @accept_article(article_size, opening, "café", :masculine)

  // A correction is shown without the clause before it, unless it's an answer.
  if @implied != @context.topic { @wording.push("café") }
  Mention { preposition: opening.preposition, noun: @context.topic, which: @read_which() }
}

fn Reader.accept_building(edit self, opening: Opening) {
  (building, _) = @building_at(0) else panic("a building was just seen here")
  @accept_article(@article_size(0), opening, building.spanish, building.gender)
  @accept()
}
