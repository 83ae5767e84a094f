// What the student is looking at, and what she can do to it. This knows nothing about the screen.
import ./bookmark { Bookmark }
import ./findings { Budget, Findings, Listing }
import ./gravity { StarId }
import ./ledger { Ledger }
import ./picking { Direction }
import ./source { Change, Source }
import ./stage { Stage }
import ./study { Study }
import ./survey { Advice, Survey }
import ./tree { Level, Tree }
import ./walk { Threshold, Walk }
import ./zooms { Zooms }

pub type Dialog = closed | help | star_number(Text)

const first_threshold = Threshold { twentieths: 10 }

pub type App {
  pub readonly source: Source,
  pub readonly levels: List<Level>,
  pub readonly study: Study,
  pub readonly survey: Survey,
  pub readonly budget: Budget = :usual,
  pub readonly stage: Stage = :dividing,
  // Each stage keeps its own position.
  pub readonly level: Size = 0,
  bookmark: Bookmark = Bookmark.put_on(0),
  pub readonly rank: Size = 0,
  pub readonly survey_row: Size = 0,
  pub readonly is_playing: Bool = false,
  pub zooms: Zooms = Zooms.new(),
  pub dialog: Dialog = :closed,
}
  // Neither the tree nor its levels are left over from other stars than the ones that are named.
  claim identical(@study.ledger.walk.tree.stars, @source.stars())
  claim identical(@levels, @study.ledger.walk.tree.levels())

  // Nor is the survey.
  claim identical(@survey.tree, @study.ledger.walk.tree)

  claim if @bookmark.is_finished { @bookmark.step == @study.ledger.walk.steps.size - 1 }

pub fn App.new(take source: Source, threshold: Threshold = first_threshold) -> App {
  tree = Frozen.of(Tree.new(source.stars()))
  App {
    source,
    levels: tree.levels(),
    study: Study.new(tree, 0, threshold),
    survey: Survey.new(tree),
  }
}

// Starts again with other stars, at the same stage, threshold and budget.
pub fn App.change_stars(edit self, change: Change) {
  source = @source.after(change) else return
  self = App { ..App.new(source, @walk().threshold), stage: @stage, budget: @budget }
}

pub fn App.ledger(self) -> read Ledger { @study.ledger.value }

pub fn App.walk(self) -> read Walk { @ledger().walk }

pub fn App.tree(self) -> read Tree { @walk().tree.value }

pub fn App.step(self) -> Size { @bookmark.step }

pub fn App.open(edit self, stage: Stage) {
  if stage != @stage { @zooms.change_stage() }
  (@stage, @is_playing) = (stage, false)
}

fn App.position(self) -> Size {
  match @stage {
    :dividing => @level
    :walking => @step()
    :comparing => @rank
    :surveying => @survey_row
  }
}

fn App.last_position(self) -> Size {
  match @stage {
    :dividing => @levels.size - 1
    :walking => @walk().steps.size - 1
    :comparing => max(@ledger().worst.size - 1, 0)
    :surveying => if @findings() is some(found) { max(found.list.size - 1, 0) } else { 0 }
  }
}

pub fn App.is_at_last_position(self) -> Bool { @position() == @last_position() }

// Stops at either end of the stage, and pauses.
pub fn App.go_to(edit self, wanted: Int) {
  @is_playing = false
  position = wanted.clamp(0, @last_position())
  match @stage {
    :dividing => @level = position
    :walking => @bookmark = Bookmark.stepped_to(position, @walk())
    :comparing => @rank = position
    :surveying => @survey_row = position
  }
}

pub fn App.forward(edit self) { @go_to(@position() + 1) }

pub fn App.back(edit self) { @go_to(@position() - 1) }

// A stage that's at its last position plays from its start.
pub fn App.play_or_pause(edit self) {
  if not @is_playing and @is_at_last_position() { @go_to(0) }
  @is_playing = not @is_playing
}

pub fn App.play_one_step(edit self) {
  @forward()
  @is_playing = @position() < @last_position()
}

// Moves the threshold by some twentieths, unless that's out of its range.
pub fn App.shift_threshold(edit self, change: i8) {
  twentieths = @walk().threshold.twentieths + change
  if 0 <= twentieths <= walk.max_twentieths { @set_threshold(Threshold { twentieths }) }
}

fn App.set_threshold(edit self, threshold: Threshold) {
  claim @bookmark.is_finished == old @bookmark.is_finished

  if threshold == @walk().threshold { return }
  shown = @walk().steps[@step()]
  @study.set_threshold(threshold)
  @bookmark = @bookmark.for_other_threshold(@study.ledger.walk, shown)
  (@rank, @survey_row) = (0, 0)
}

pub fn App.choose(edit self, chosen: StarId) {
  require chosen < @tree().stars.size
  claim @walk().chosen == chosen and @walk().threshold == old @walk().threshold

  if chosen == @walk().chosen { return }
  @study = Study.new(@walk().tree, chosen, @walk().threshold)
  @bookmark = @bookmark.for_other_star(@study.ledger.walk)
  @rank = 0
}

pub fn App.choose_neighbor(edit self, direction: Direction) {
  @choose(picking.neighbor(@tree().stars, @walk().star().position(), direction) else return)
}

// The first star follows the last.
pub fn App.choose_next(edit self) { @choose((@walk().chosen + 1) % @tree().stars.size) }

// Returns the step of the group that's selected among the worst, unless there are no groups.
pub fn App.ranked_step(self) -> Size? { @ledger().worst.get(@rank) }

pub fn App.walk_to_ranked_step(edit self) {
  @bookmark = Bookmark.put_on(@ranked_step() else return)
  @open(:walking)
}

// The survey waits while another stage is open, so that it never slows that one down.
pub fn App.is_surveying(self) -> Bool { @stage is :surveying and not @survey.is_whole() }

pub fn App.survey_one_batch(edit self) { @survey.advance(survey.batch_size(@levels)) }

// Returns what the survey found at the current threshold, once it's whole.
pub fn App.findings(self) -> read Findings? {
  claim identical(result, @survey.findings_at(@walk().threshold))

  @survey.findings_at(@walk().threshold)
}

// Returns none while the survey is unfinished, or if its list is empty.
pub fn App.selected_listing(self) -> Listing? { (try @findings()).list.get(@survey_row) }

pub fn App.compare_selected_star(edit self) {
  listing = @selected_listing() else return
  @choose(listing.star)
  @open(:comparing)
}

pub fn App.next_budget(edit self) { @budget = @budget.next() }

pub fn App.advice(self) -> Advice? {
  claim (result is not none) == (@findings() is some(found) and not found.list.is_empty())
  claim if result is some(advice) { @survey.is_highest_safe(advice.threshold, @budget) }

  @survey.advice(@budget, @walk().threshold)
}

pub fn App.take_advice(edit self) {
  if @advice() is some(advice) { @set_threshold(advice.threshold) }
}
