// Flags the glimpses that the pen can't have moved to.
//
// A misread window is as valid as any other, so only its neighbors in time can give it away. The
// pen moves at most `max_step` dots for each glimpse, and a misread one nearly always lands much
// further off than that.
import ./meaning { Line }
import ./rulings { Case, Past }
import ./torus { Side, Spot, Stroke, Torus }

// How many later glimpses are asked about a doubtful one. A longer run of wrong glimpses that agree
// with each other is taken for a jump.
pub const lookahead = 8

pub type Verdict =
  | plausible
  | stray   // The pen can't have been here, so this is probably a misread.
  | jump    // The pen can't have got here, but the glimpses that follow carry on from here.
  | mended  // The glimpse was flawed, and this is the only place nearby that fits it.
  | lost    // It has unread dots, and wasn't mended. Its spot means nothing.

pub fn Verdict.is_kept(self) -> Bool { self is :plausible | :jump | :mended }

pub data Sighting { spot: Spot, verdict: Verdict }

pub const lost = Sighting { spot: Spot { x: 0, y: 0 }, verdict: :lost }

pub data Motion { torus: Torus, max_step: Side }

// Where a stroke's last kept glimpse is, and how many lines back.
pub data Anchor { spot: Spot, age: Size }

// A glimpse, as far as the flags care. One that has an unread dot has no place.
pub trait Placed { place(self) -> Spot? }

pub Spot is Placed {
  fn place(self) -> Spot? { self }
}

// The pen may go anywhere while it's lifted, so each stroke is judged by itself. The demo uses
// this, and `Tracker` is tested against it.
pub fn Motion.judge_all(self, strokes: [Stroke]) -> List<List<Sighting>> {
  claim result.size == strokes.size
  claim every number, stroke in strokes { @is_judged(stroke, result[number]) }

  strokes.map(stroke => @judge(stroke))
}

spec fn Motion.is_judged(self, stroke: [Spot], sightings: [Sighting]) -> Bool {
  sightings.size == stroke.size
    and every at, sighting in sightings { @case_of(stroke).answer(at) == sighting }
}

// Gives a verdict on each spot of one stroke.
fn Motion.judge(self, stroke: [Spot]) -> List<Sighting> {
  require every spot in stroke { @torus.has(spot) }

  // The verdicts are the model's, so all that rulings.stet proves of those holds of these.
  claim @is_judged(stroke, result)

  // No spot is lost or moved.
  claim result.size == stroke.size and every at, spot in stroke { result[at].spot == spot }

  var sightings = List<Sighting>(), anchor: Anchor? = none
  for at, spot in stroke {
    invariant @case_of(stroke).past_before(at) == past_of(anchor, at)

    verdict = @flag(stroke, anchor, at)
    sightings.push(Sighting { spot, verdict })
    if verdict.is_kept() {
      anchor = Anchor { spot, age: 1 }
    } else if edit anchor is some(kept) {
      kept.age += 1
    }
  }

  sightings
}

// The model's view of an anchor, when so many of the stroke's glimpses have gone by.
pub spec fn past_of(anchor: Anchor?, at: Int) -> Past {
  if anchor is some(kept) { return :kept(kept.spot, kept.age) }
  if at == 0 { :lifted } else { :doubted }
}

// The model's view of a recording of just this stroke.
pub spec fn Motion.case_of<T: Placed>(self, stroke: [T]) -> Case {
  Case {
    motion: self,
    lines: stroke.map(each => if each.place() is some(spot) {
      Line.glimpse(spot)
    } else {
      Line.partial
    }),
  }
}

pub fn Motion.can_reach(self, from: Anchor, to: Spot) -> Bool {
  @torus.is_within(from.spot, to, from.age * @max_step)
}

// Judges a glimpse that has a place. A later one may have none, because of an unread dot, and is
// then out of reach of everything. It's inline because a noisy recording asks at every glimpse.
pub inline fn Motion.flag<T: Placed>(self, stroke: [T], anchor: Anchor?, at: Size) -> Verdict {
  claim if stroke[at].place() is some(spot) {
    result == @case_of(stroke).ruling(past_of(anchor, at), spot, at)
  }

  spot = stroke[at].place() else panic("only a glimpse that has a place is flagged")
  from = anchor else return if @can_start(stroke, spot, at) { :plausible } else { :stray }
  if @can_reach(from, spot) { return :plausible }
  if @carries_on(stroke, from, at) { return :stray }
  if @carries_on(stroke, Anchor { spot, age: 0 }, at) { :jump } else { :stray }
}

// Whether the glimpse at `at`, whose place is `spot`, is fit to be its stroke's first kept one. The
// start of a stroke may be misread too, but a lone tap has nothing to be compared with.
pub inline fn Motion.can_start<T: Placed>(self, stroke: [T], spot: Spot, at: Size) -> Bool {
  stroke.size == 1 or @carries_on(stroke, Anchor { spot, age: 0 }, at)
}

// Whether the pen carries on from the anchor at any of the next few glimpses that follow `at`.
//
// Its reach grows with each glimpse, and would soon take in a pen that's really somewhere else
// nearby. So to pass over more than one glimpse, the pen has to come back by a long step.
fn Motion.carries_on<T: Placed>(self, stroke: [T], from: Anchor, at: Size) -> Bool {
  claim result == @case_of(stroke).carries_on(from.spot, from.age, at)

  for later in at + 1..min(at + 1 + lookahead, stroke.size) {
    to = stroke[later].place() else continue
    age = from.age + later - at
    if not @can_reach(Anchor { ..from, age }, to) { continue }
    if age <= 2 { return true }
    last = stroke[later - 1].place() else return true
    if not @can_reach(Anchor { spot: last, age: 1 }, to) { return true }
  }

  false
}

// Returns all the spots but the strays and the lost.
pub fn kept_spots(strokes: [List<Sighting>]) -> List<Spot> {
  claim every spot: Spot {
    result.has(spot) == any stroke in strokes {
      any each in stroke { each.spot == spot and each.verdict is not :stray | :lost }
    }
  }

  strokes.flat_map(stroke => stroke.filter(each => each.verdict.is_kept()).map(each => each.spot))
}
