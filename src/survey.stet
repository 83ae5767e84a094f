// The totals of many stars at every threshold. They're worked out a batch at a time, so that keys
// can be read in between.
import cores
import ./findings { Findings, Reading }
import ./gravity { StarId }
import ./ledger { Tally }
import ./sweep
import ./tree { Tree }
import ./walk

// More stars than this are sampled.
const max_surveyed = 1000

// A Survey is copied for each key, so its large parts are Frozen.
pub type Survey {
  pub readonly tree: Frozen<Tree>,
  // Each finished star's totals, indexed by twentieths.
  sweeps: List<Frozen<List<Tally>>> = [],
  // These are indexed by twentieths too, and are none until every star is finished.
  pub readonly results: Frozen<List<Findings>>? = none,
}

pub fn Survey.new(take tree: Frozen<Tree>) -> Survey { Survey { tree } }

pub fn Survey.size(self) -> Size { min(@tree.stars.size, max_surveyed) }

pub fn Survey.done(self) -> Size { @sweeps.size }

pub fn Survey.is_whole(self) -> Bool { @done() == @size() }

// Returns the surveyed star at this position, out of `count` stars in all.
fn star_at(position: Size, count: Size) -> StarId {
  if count <= max_surveyed { position } else { position * count / max_surveyed }
}

// Surveys up to `batch` more stars.
pub fn Survey.advance(edit self, batch: Size) {
  if @is_whole() { return }
  (tree, done) = (@tree, @done())
  next = List.filled_by(min(batch, @size() - done), at => star_at(done + at, tree.stars.size))

  // A loop from std/parallel would keep to one core, since term_ui isolates each event.
  more = cores.map(next, star => sweep.totals(tree, star))
  for totals in take more { @sweeps.push(Frozen.of(totals)) }
  if @is_whole() {
    @results = Frozen.of(List.filled_by(walk.max_twentieths + 1, twentieths => {
      Findings.new(readings_at(@sweeps, tree.stars.size, twentieths))
    }))
  }
}

fn readings_at(sweeps: [Frozen<List<Tally>>], count: Size, twentieths: Size) -> List<Reading> {
  List.filled_by(sweeps.size, at => {
    Reading { star: star_at(at, count), total: sweeps[at].value[twentieths] }
  })
}
