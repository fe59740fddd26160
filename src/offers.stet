// Proposes steps of slowed pieces that might take a higher feed. It decides nothing, since the
// zones module tries each offer.
import ./division { Piece, index_at, with_changes }
import ./job { Feed, Job }
import ./motion
import ./simulation

// What an offer has to save, in seconds, unless it also saves a row.
const min_seconds_saved = 0.002

// An offer's effect is followed for at most this many pieces on either side.
const max_neighbors = 8

// A search for how many steps to give starts small, and grows by this factor until one is refused.
const growth = 8

pub type Stage =
  | opening(F64)    // a piece's calm parts get this share of the way back to its programmed feed
  | restoring       // all of a piece gets its programmed feed
  | trimming_start  // its first steps get the feed before them, or else the programmed one
  | trimming_end    // and likewise its last steps

// The search for how many of the target's steps can take its feed. `next` is the amount to try,
// which is above `works` until the search is over, and below `refused`.
data Bracket { target: Piece, works: Int, next: Int, refused: Int }

// The pieces `near_from..near_until` are those that the change may put out of tolerance.
pub data Offer { bracket: Int, change: Piece, near_from: Int, near_until: Int }

pub type Search { stage: Stage, brackets: List<Bracket> }

pub fn Search.new(job: Job, stage: Stage, pieces: [Piece]) -> Search {
  if stage is :opening(share) {
    return Search { stage, brackets: openings(job, pieces, share) }
  }

  var brackets = List<Bracket>()
  for index, piece in pieces {
    programmed = Piece { ..piece, feed: job.path[piece.segment].feed }
    if piece.feed == programmed.feed { continue }
    match stage {
      :opening(_) => {}
      :restoring => brackets.push(all_or_nothing(programmed))
      :trimming_start => brackets.push(trim(piece, pieces.get(index - 1), programmed))
      :trimming_end => brackets.push(trim(piece, pieces.get(index + 1), programmed))
    }
  }

  Search { stage, brackets }
}

// Cuts the path with the slowed pieces at higher feeds, to see where on them the tool strays.
fn openings(job: Job, pieces: [Piece], share: F64) -> List<Bracket> {
  raised = pieces.map(piece => {
    if piece.steps() < 3 {
      piece
    } else {
      Piece { ..piece, feed: part_way_back(job, piece, share) }
    }
  })

  if raised == pieces { return [] }
  var brackets = List<Bracket>()
  for index, spans in simulation.calm_spans(
    job.machine,
    division.rows_of(job, raised),
    job.tolerance,
  ) {
    piece = pieces[index]
    if raised[index] == piece { continue }

    // The tool has to be slow for a while before it has lost the lag of the higher feed.
    margin = simulation.lag_seconds(job.machine) / seconds_at_feed(job, piece)
    for span in spans {
      from = piece.from + whole_steps(((span.from + margin) * F64(piece.steps())).ceil())
      until = piece.from + whole_steps(((span.until - margin) * F64(piece.steps())).floor())
      if from < until {
        target = Piece { ..raised[index], from, until }
        brackets.push(Bracket { ..all_or_nothing(target), works: 0 })
      }
    }
  }

  brackets
}

fn whole_steps(steps: F64) -> Int { steps.to_int() else panic("a piece's steps can be counted") }

// The way from a piece's feed back to the programmed one is measured by ratio.
fn part_way_back(job: Job, piece: Piece, share: F64) -> Feed {
  programmed = job.path[piece.segment].feed
  feed = F64(piece.feed) * (F64(programmed) / F64(piece.feed)).pow(share)
  feed.round().to_int_clamped(piece.feed, programmed)
}

fn all_or_nothing(target: Piece) -> Bracket {
  Bracket { target, works: target.steps() - 1, next: target.steps(), refused: target.steps() + 1 }
}

fn trim(piece: Piece, neighbor: Piece?, programmed: Piece) -> Bracket {
  if neighbor is some(other) and other.segment == piece.segment and other.feed > piece.feed {
    target = Piece { ..piece, feed: other.feed }
    return Bracket { target, works: 0, next: 1, refused: piece.steps() + 1 }
  }

  Bracket { target: programmed, works: 0, next: min(1, piece.steps() - 1), refused: piece.steps() }
}

fn Bracket.change(self, stage: Stage) -> Piece {
  match stage {
    :opening(_) => {
      from = @target.from + (@target.steps() - @next) / 2
      Piece { ..@target, from, until: from + @next }
    }
    :restoring => @target
    :trimming_start => Piece { ..@target, until: @target.from + @next }
    :trimming_end => Piece { ..@target, from: @target.until - @next }
  }
}

// Takes the verdict on an offer, and moves its search on.
pub fn Search.learn(edit self, offer: Offer, is_taken: Bool) {
  edit bracket = @brackets[offer.bracket]
  if is_taken { bracket.works = bracket.next } else { bracket.refused = bracket.next }
  halfway = (bracket.works + bracket.refused) / 2
  bracket.next = match @stage {
    :opening(_) | :restoring => if is_taken { bracket.works } else { halfway }
    :trimming_start | :trimming_end => min(growth * bracket.works, halfway)
  }
}

// Returns the next round in path order, or nothing when the search is over. No piece is near two of
// its offers. Of two neighbors, the one that slows the cut more goes first.
pub fn Search.propose(edit self, job: Job, pieces: [Piece]) -> List<Offer> {
  var open = List<(Int, F64)>()
  for index, bracket in @brackets {
    if bracket.next > bracket.works {
      open.push((index, seconds_at_feed(job, pieces[index_at(pieces, bracket.target)])))
    }
  }

  var round = List<Offer>(), is_near = List.filled(pieces.size, false)
  for (index, _) in open.sorted_by(((_, seconds)) => -seconds) {
    while @brackets[index].next > @brackets[index].works {
      offer = offer_of(job, pieces, index, @brackets[index].change(@stage))
      if is_near[offer.near_from..offer.near_until].has(true) { break }
      if offer.is_worthwhile(job, pieces) {
        for near in offer.near_from..offer.near_until { is_near[near] = true }
        round.push(offer)
        break
      }

      // It's too small to be worth a cut, but a larger one may be.
      @learn(offer, true)
    }
  }

  round.sorted_by(offer => offer.near_from)
}

fn seconds_at_feed(job: Job, piece: Piece) -> F64 {
  60.0 * piece.as_segment(job).shape.length() / F64(piece.feed)
}

// A change is felt for as long as the speed takes to follow it, and then the axes.
fn offer_of(job: Job, pieces: [Piece], bracket: Int, change: Piece) -> Offer {
  reach = F64(change.feed) / 60.0 / job.machine.acceleration + simulation.lag_seconds(job.machine)
  first = index_at(pieces, change)
  last = index_at(pieces, Piece { ..change, from: change.until - 1 })
  Offer {
    bracket,
    change,
    near_from: furthest_within(job, pieces, first, -1, reach),
    near_until: furthest_within(job, pieces, last, 1, reach) + 1,
  }
}

fn furthest_within(job: Job, pieces: [Piece], start: Int, direction: Int, reach: F64) -> Int {
  var index = start, seconds = 0.0
  while seconds < reach
      and (index - start).abs() < max_neighbors
      and pieces.get(index + direction) is some(next) {
    index += direction
    seconds += seconds_at_feed(job, next)
  }

  index
}

// Only a plan can tell, since a few steps may be too short to reach a higher feed.
fn Offer.is_worthwhile(self, job: Job, pieces: [Piece]) -> Bool {
  near = pieces[@near_from..@near_until]
  changed = with_changes(near, [@change])
  saved = planned_seconds(job, near) - planned_seconds(job, changed)
  saved > (if changed.size < near.size { 0.0 } else { min_seconds_saved })
}

fn planned_seconds(job: Job, pieces: [Piece]) -> F64 {
  moves = motion.plan(job.machine, division.rows_of(job, pieces))
  moves[moves.size - 1].ends_at
}
