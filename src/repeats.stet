// Finds the grasps that repeat an earlier one, for `--repeats`. It uses four terms:
// - A *repeat* has the same numbers as an earlier grasp, apart from half turns of its roll and a
//   negated jaw direction. The rolls only have to match to within rounding. Its verdict can differ,
//   as when a half turn swings a finger's lug around.
// - A repeat's *original* is the first earlier grasp that it repeats and that has the same verdict.
//   That's the one that its mark names.
// - An *exact repeat* matches its original's roll with no rounding. That only shortens the search.
// - *Twins* put the fingers in exactly the same places, so one sweep does for both. Their rolls
//   match with no rounding, and they can be a half turn apart only if the finger is symmetric.
//   Twins decide which sweeps are skipped, and have no say in the marks.
import ./grasps { Grasp }
import ./pose { Vector }
import ./verdicts { Verdict, is_same, says_the_same }

// This is a trillionth of a degree, and the most that reading two rolls as floats can add to it.
const roll_rounding_degrees = 1e-12 + 6e-14

fn half_turns(grasp: Grasp) -> F64 { (grasp.pose.roll / 180.0).round_half_ceiling() }

fn has_odd_half_turns(grasp: Grasp) -> Bool { half_turns(grasp).floor_mod(2.0) == 1.0 }

// Returns the roll less its half turns, from -90 up to 90. That takes no rounding.
fn rest_of_roll(grasp: Grasp) -> F64 { grasp.pose.roll - 180.0 * half_turns(grasp) }

spec fn have_same_numbers(a: Grasp, b: Grasp) -> Bool {
  (a.approach, a.standoff, a.opening, a.pose.grip_point)
      == (b.approach, b.standoff, b.opening, b.pose.grip_point)
    and match (a.pose.jaw, b.pose.jaw) {
      (none, none) => true
      (some(u), some(v)) => u == v or (-u.x, -u.y, -u.z) == (v.x, v.y, v.z)
      else => false
    }
}

fn are_opposite(a: Vector?, b: Vector?) -> Bool {
  a is some(u) and b is some(v) and u.x == -v.x and u.y == -v.y and u.z == -v.z
}

fn are_alike_but_for_roll(a: Grasp, b: Grasp) -> Bool {
  claim result == have_same_numbers(a, b)

  a.approach == b.approach
    and a.standoff == b.standoff
    and a.opening == b.opening
    and a.pose.grip_point == b.pose.grip_point
    and (a.pose.jaw == b.pose.jaw or are_opposite(a.pose.jaw, b.pose.jaw))
}

// Grasps that are alike but for their rolls have the same key, so a search needn't look at others.
type SearchKey = List<u64>

fn magnitude(number: F64) -> u64 { number.abs().bits() }

fn magnitudes(vector: Vector) -> List<u64> {
  [magnitude(vector.x), magnitude(vector.y), magnitude(vector.z)]
}

fn search_key(grasp: Grasp) -> SearchKey {
  jaw = grasp.pose.jaw else Vector { x: 0.0, y: 0.0, z: 0.0 }
  magnitudes(grasp.approach)
    + [magnitude(grasp.standoff), magnitude(grasp.opening)]
    + magnitudes(grasp.pose.grip_point)
    + magnitudes(jaw)
}

fn is_repeat(grasp: Grasp, earlier: Grasp) -> Bool {
  claim if result { have_same_numbers(grasp, earlier) }

  if not are_alike_but_for_roll(grasp, earlier) { return false }
  apart = (rest_of_roll(grasp) - rest_of_roll(earlier)).abs()
  apart <= roll_rounding_degrees or 180.0 - apart <= roll_rounding_degrees
}

// This allows nothing for rounding, since the slightest turn can bring a finger into contact.
pub fn are_twins(a: Grasp, b: Grasp, has_symmetric_finger: Bool) -> Bool {
  claim if result { have_same_numbers(a, b) }

  // A lopsided finger is never taken to be where it would be with the jaw direction negated.
  claim if result and not has_symmetric_finger {
    if identical(a.pose.roll, b.pose.roll) { a.pose.jaw == b.pose.jaw }
  }

  if not are_alike_but_for_roll(a, b) or rest_of_roll(a) != rest_of_roll(b) { return false }

  // Negating the jaw direction is a half turn too, so it undoes one.
  is_rolled_over = has_odd_half_turns(a) != has_odd_half_turns(b)
  has_symmetric_finger or is_rolled_over == (a.pose.jaw != b.pose.jaw)
}

pub data Judged { grasp: Grasp, verdict: Verdict }

// The grasps that have been swept so far, whose verdicts their twins can take.
pub type SweptGrasps { pub readonly by_key: Map<SearchKey, List<Judged>> }

pub fn SweptGrasps.new() -> SweptGrasps { SweptGrasps { by_key: Map() } }

pub fn SweptGrasps.add(edit self, grasp: Grasp, verdict: Verdict) {
  @by_key.get_or_insert(search_key(grasp), []).push(Judged { grasp, verdict })
}

pub fn SweptGrasps.verdict_of_twin(self, grasp: Grasp, has_symmetric_finger: Bool) -> Verdict? {
  claim if result is some(verdict) {
    any _, entries in @by_key {
      any entry in entries {
        entry.verdict == verdict and are_twins(grasp, entry.grasp, has_symmetric_finger)
      }
    }
  }

  entries = try @by_key.get(search_key(grasp))
  entries.first_where(entry => are_twins(grasp, entry.grasp, has_symmetric_finger))?.verdict
}

spec fn could_be_original(
  grasps: [Grasp],
  verdicts: [Verdict],
  earlier: Int,
  position: Int,
) -> Bool {
  0 <= earlier < position < min(grasps.size, verdicts.size)
    and is_repeat(grasps[position], grasps[earlier])
    and says_the_same(verdicts[position], verdicts[earlier])
}

spec fn is_original(grasps: [Grasp], verdicts: [Verdict], original: Size?, position: Int) -> Bool {
  (original is not some(first) or could_be_original(grasps, verdicts, first, position))
    and every earlier in 0..(original else position) {
      not could_be_original(grasps, verdicts, earlier, position)
    }
}

// Says that the later grasp is the first itself, or an exact repeat of it. So whatever repeats the
// later one also repeats the first.
spec fn stands_for(grasps: [Grasp], verdicts: [Verdict], first: Int, later: Int) -> Bool {
  first == later
    or (could_be_original(grasps, verdicts, first, later)
      and rest_of_roll(grasps[later]) == rest_of_roll(grasps[first]))
}

proof fn repeats_share_a_key(a: Grasp, b: Grasp) {
  claim if is_repeat(a, b) { search_key(a) == search_key(b) }
}

proof fn exact_repeats_chain(a: Grasp, b: Grasp, c: Grasp) {
  claim if is_repeat(a, b) and is_repeat(b, c) and rest_of_roll(b) == rest_of_roll(c) {
    is_repeat(a, c)
  }
}

// Returns the position of each grasp's original, if it has one.
pub fn find_originals(grasps: [Grasp], verdicts: [Verdict]) -> List<Size?> {
  require grasps.size == verdicts.size
  claim result.size == grasps.size
  claim every position, original in result {
    if original is some(earlier) { could_be_original(grasps, verdicts, earlier, position) }
  }

  // No repeat is missed, and the one that's named is the first.
  claim every position, original in result {
    every earlier in 0..(original else position) {
      not could_be_original(grasps, verdicts, earlier, position)
    }
  }

  var originals = List<Size?>(), by_key = Map<SearchKey, List<Size>>()
  for position, grasp in grasps {
    invariant originals.size == position
    invariant every _, distinct in by_key {
      every at, earlier in distinct {
        earlier < position and every before in 0..at { distinct[before] < earlier }
      }
    }

    invariant every earlier in 0..position {
      by_key.get(search_key(grasps[earlier])) is some(distinct)
        and any first in distinct { stands_for(grasps, verdicts, first, earlier) }
    }

    invariant every done, original in originals { is_original(grasps, verdicts, original, done) }

    edit distinct = by_key.get_or_insert(search_key(grasp), [])
    original: Size? = distinct.first_where(earlier => {
      is_repeat(grasp, grasps[earlier]) and is_same(verdicts[position], verdicts[earlier])
    })

    prove every earlier in 0..position {
      if could_be_original(grasps, verdicts, earlier, position) {
        any first in distinct {
          first <= earlier and could_be_original(grasps, verdicts, first, position)
        }
      }
    } by {
      repeats_share_a_key(grasp, grasps[earlier])
      prove every first in 0..position {
        if stands_for(grasps, verdicts, first, earlier)
            and could_be_original(grasps, verdicts, earlier, position) {
          could_be_original(grasps, verdicts, first, position)
        }
      } by {
        exact_repeats_chain(grasp, grasps[earlier], grasps[first])
      }
    }

    prove is_original(grasps, verdicts, original, position)

    // Whatever repeats an exact repeat also repeats its original, so the search can leave it out.
    is_exact = original is some(earlier) and rest_of_roll(grasp) == rest_of_roll(grasps[earlier])
    if not is_exact { distinct.push(position) }
    originals.push(original)
  }

  originals
}
