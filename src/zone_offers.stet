// Proposes steps of slowed pieces that might take a higher feed. It decides nothing, since the
// zone search tries each offer.
import ./division { Piece, index_at, rows_of, with_raises }
import ./job { Feed, Job }
import ./motion
import ./simulation
import ./zone_budget { Budget }
import ./zone_layout { Layout }

// An offer that adds two rows, or isn't of the programmed feed, has to save at least this many
// seconds. Otherwise a slow stretch would crumble into rows for next to nothing.
const min_seconds_for_rows = 0.02

// An offer's effect is followed for at most this many pieces on either side.
const max_neighbors = 8

// Trimming and raising start small, and grow by this factor until an offer is refused.
const growth = 8

// Raising goes by powers of this.
const notch = 1.02

const split_parts = 8

// The measured effort of looking at a probe, or at a piece near an offer. On a curve of short
// lines, there may be more of that than of cutting.
const effort_per_look = 0.003

// What's offered to each slowed piece.
pub type Stage =
  | opening(F64)  // its calm parts get this share of the way back to the programmed feed
  | restoring     // all of it gets the programmed feed
  | trimming      // the steps at either end get the feed beside them, or else the programmed one
  | splitting     // each of a few equal parts gets the programmed feed
  | raising       // all of it gets a higher feed, short of the programmed one

// What a probe's numbers count: the target's steps that get its feed, or notches above that feed.
type Measure = first_steps | middle_steps | last_steps | notches

// Looks for the largest change of one kind that does no harm. `next` is the amount to offer, and
// once it's no more than `passed`, the probe is over.
data Probe { target: Piece, measure: Measure, passed: Int, next: Int, refused: Int }

// The pieces `near_from..near_until` are those that the change may put out of tolerance, and
// `changed` is what they become.
pub data Offer { probe: Int, change: Piece, near_from: Int, near_until: Int, changed: List<Piece> }

pub type Offerer {
  min_seconds: F64 = 0.0,  // what an offer has to save, unless it also saves a row
  probes: List<Probe> = [],
  harmful: Set<List<Piece>> = Set(),  // what any stage has refused, so that it isn't cut again
}

pub fn Offerer.new() -> Offerer { Offerer {} }

pub fn Offerer.begin(
  edit self,
  job: Job,
  stage: Stage,
  min_seconds: F64,
  layout: Layout,
  edit budget: Budget,
) {
  pieces = layout.pieces
  failures = Set.of(layout.attempt.offenders(job))
  calm = if stage is :opening(share) { calm_runs(job, layout, share, edit budget) } else { [] }
  @min_seconds = min_seconds
  @probes.clear()
  for index, piece in pieces {
    if not piece.is_slowed(job) { continue }
    programmed = piece.as_programmed(job)
    @probes.append(match stage {
      :opening(_) => calm[index].map(run => Probe { ..all_or_nothing(run), passed: 0 })
      :restoring => [all_or_nothing(programmed)]
      :trimming => [
        trim(programmed, :first_steps, faster_neighbor(pieces, index, -1)),
        trim(programmed, :last_steps, faster_neighbor(pieces, index, 1)),
      ]
      :splitting => parts_of(programmed).map(part => all_or_nothing(part))
      :raising => if failures.has(index) { [] } else { [raise(piece, programmed.feed)] }
    })
  }
}

// Cuts the path with the slowed pieces at higher feeds. Returns, for each of them, the runs of
// steps on which the tool didn't stray, at that feed.
fn calm_runs(job: Job, layout: Layout, share: F64, edit budget: Budget) -> List<List<Piece>> {
  // This counts as one more cut of the layout, even if no piece turns out long enough to raise.
  budget.spent += layout.attempt.outcome.effort

  pieces = layout.pieces
  raised =
    pieces.map(piece => if piece.steps() < 3 { piece } else { part_way_back(job, piece, share) })
  var runs = pieces.map(_ => List<Piece>())
  if raised == pieces { return runs }

  for index, spans in simulation.calm_spans(job.machine, rows_of(job, raised), job.tolerance) {
    piece = pieces[index]

    // The tool has to be slow for a while before it has lost the lag of a higher feed. Corners get
    // this margin too, since one that's cut short may not show as a stray.
    margin = simulation.lag_seconds(job.machine) / seconds_at_feed(job, piece)
    for span in spans {
      var from = piece.from + as_int(((span.from + margin) * F64(piece.steps())).ceil())
      var until = piece.from + as_int(((span.until - margin) * F64(piece.steps())).floor())
      if span.from < margin and faster_neighbor(pieces, index, -1) is not none { from = piece.from }
      if span.until == 1.0 and faster_neighbor(pieces, index, 1) is not none { until = piece.until }
      if from < until { runs[index].push(Piece { ..raised[index], from, until }) }
    }
  }

  runs
}

fn as_int(count: F64) -> Int {
  count.to_int() else panic("steps, feeds and notches are finite")
}

// The way from a piece's feed back to the programmed one is measured by ratio.
fn part_way_back(job: Job, piece: Piece, share: F64) -> Piece {
  ratio = F64(job.path[piece.segment].feed) / F64(piece.feed)
  Piece { ..piece, feed: as_int((F64(piece.feed) * ratio.pow(share)).round()) }
}

// Returns the feed of the piece on one side, if that's higher and on the same segment.
fn faster_neighbor(pieces: [Piece], index: Int, side: Int) -> Feed? {
  other = try pieces.get(index + side)
  if other.segment != pieces[index].segment or other.feed < pieces[index].feed { return none }
  other.feed
}

fn parts_of(piece: Piece) -> List<Piece> {
  count = min(split_parts, piece.steps())
  if count == 1 { return [] }
  List.filled_by(count, part => {
    from = piece.from + piece.steps() * part / count
    Piece { ..piece, from, until: piece.from + piece.steps() * (part + 1) / count }
  })
}

fn all_or_nothing(target: Piece) -> Probe {
  steps = target.steps()
  Probe { target, measure: :middle_steps, passed: steps - 1, next: steps, refused: steps + 1 }
}

fn up_to(limit: Int, measure: Measure, target: Piece) -> Probe {
  Probe { target, measure, passed: 0, next: min(1, limit), refused: limit + 1 }
}

// Giving all of the steps their programmed feed is left to restoring.
fn trim(programmed: Piece, measure: Measure, neighbor: Feed?) -> Probe {
  feed = neighbor else programmed.feed
  limit = if feed == programmed.feed { programmed.steps() - 1 } else { programmed.steps() }
  up_to(limit, measure, Piece { ..programmed, feed })
}

fn raise(piece: Piece, programmed: Feed) -> Probe {
  up_to(as_int((F64(programmed) / F64(piece.feed)).ln() / notch.ln()), :notches, piece)
}

fn Probe.change(self) -> Piece {
  spare = @target.steps() - @next
  match @measure {
    :first_steps => Piece { ..@target, until: @target.until - spare }
    :last_steps => Piece { ..@target, from: @target.from + spare }
    :middle_steps => {
      from = @target.from + spare / 2
      Piece { ..@target, from, until: from + @next }
    }
    :notches => Piece { ..@target, feed: as_int(F64(@target.feed) * notch.pow(F64(@next))) }
  }
}

// Moves on from an amount that did no harm, or wasn't worth a cut.
fn Probe.go_higher(edit self) {
  @passed = @next

  // Once a middle has passed, trimming widens it one side at a time.
  if @measure is not :middle_steps { @next = @next_amount() }
}

fn Probe.go_lower(edit self) {
  @refused = @next
  @next = @next_amount()
}

fn Probe.next_amount(self) -> Int {
  halfway = (@passed + @refused) / 2
  match @measure {
    :middle_steps => halfway
    :first_steps | :last_steps | :notches => min(growth * @passed, halfway)
  }
}

// Takes an offer that was cut and did no harm.
pub fn Offerer.accept(edit self, offer: Offer) { @probes[offer.probe].go_higher() }

// Takes an offer that was cut and got the blame for some harm.
pub fn Offerer.refuse(edit self, offer: Offer) {
  @harmful.add(offer.changed)
  @probes[offer.probe].go_lower()
}

// Returns the next round in path order, or nothing when the search is over or out of time. No piece
// is near two of its offers. Of two neighbors, the one that takes longer to cut goes first.
pub fn Offerer.propose(edit self, job: Job, pieces: [Piece], edit budget: Budget) -> List<Offer> {
  budget.spent += effort_per_look * F64(@probes.size)
  var open = List<(Int, F64)>()
  for index, probe in @probes {
    if probe.next > probe.passed {
      open.push((index, seconds_at_feed(job, pieces[index_at(pieces, probe.change())])))
    }
  }

  var round = List<Offer>(), is_near = List.filled(pieces.size, false)
  for (index, _) in open.sorted_by(((_, seconds)) => -seconds) {
    while @probes[index].next > @probes[index].passed {
      if budget.is_used_up() { return [] }
      offer = offer_of(job, pieces, index, @probes[index].change())
      budget.spent += effort_per_look * F64(offer.changed.size)
      if is_near[offer.near_from..offer.near_until].has(true) { break }
      if @harmful.has(offer.changed) {
        @probes[index].go_lower()
      } else if not offer.is_worthwhile(job, pieces, @min_seconds) {
        // It's too small to be worth a cut, but a larger one may be.
        @probes[index].go_higher()
      } else {
        for near in offer.near_from..offer.near_until { is_near[near] = true }
        round.push(offer)
        break
      }
    }
  }

  round.sorted_by(offer => offer.near_from)
}

pub fn seconds_at_feed(job: Job, piece: Piece) -> F64 {
  60.0 * piece.as_segment(job).shape.length() / F64(piece.feed)
}

// A change to this feed is felt for as long as the speed takes to follow it, and then the axes.
pub fn reach_seconds(job: Job, feed: Feed) -> F64 {
  F64(feed) / 60.0 / job.machine.acceleration + simulation.lag_seconds(job.machine)
}

fn offer_of(job: Job, pieces: [Piece], probe: Int, change: Piece) -> Offer {
  reach = reach_seconds(job, change.feed)
  first = index_at(pieces, change)
  last = index_at(pieces, Piece { ..change, from: change.until - 1 })
  ahead = seconds_at_feed(job, Piece { ..pieces[first], until: change.from })
  behind = seconds_at_feed(job, Piece { ..pieces[last], from: change.until })
  near_from = furthest_within(job, pieces, first, -1, reach - ahead)
  near_until = furthest_within(job, pieces, last, 1, reach - behind) + 1
  changed = with_raises(job, pieces[near_from..near_until], [change])
  Offer { probe, change, near_from, near_until, changed }
}

fn furthest_within(job: Job, pieces: [Piece], start: Int, side: Int, reach: F64) -> Int {
  var index = start, seconds = 0.0
  while seconds < reach
      and (index - start).abs() < max_neighbors
      and pieces.get(index + side) is some(next) {
    index += side
    seconds += seconds_at_feed(job, next)
  }

  index
}

// Only a plan can tell, since a few steps may be too short to reach a higher feed.
fn Offer.is_worthwhile(self, job: Job, pieces: [Piece], min_seconds: F64) -> Bool {
  near = pieces[@near_from..@near_until]
  saved = planned_seconds(job, near) - planned_seconds(job, @changed)
  if @changed.size < near.size { return saved > 0.0 }
  is_plain = not @change.is_slowed(job) and @changed.size <= near.size + 1
  saved > min_seconds and (is_plain or saved > min_seconds_for_rows)
}

fn planned_seconds(job: Job, pieces: [Piece]) -> F64 {
  moves = motion.plan(job.machine, rows_of(job, pieces))
  moves[moves.size - 1].ends_at
}
