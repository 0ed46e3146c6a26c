// Decides which group each test goes in, and which tests are copies of others.
import ./groups { Group }
import ./submission { Standing }

// `fits` has the groups that the test may go in, from the first on.
pub data Candidate {
  text: Text,
  fits: List<Group>,
  moved_to: Group? = none,
  standing: Standing = :missing,
  is_sample: Bool = false,
}

// Of several copies, the first with the highest rank is kept. These go from the lowest up.
pub type Rank = unanswered | unanswered_sample | answered | answered_sample | confirmed

// Being a sample only decides between copies that are unconfirmed, and never costs an answer.
pub table rank_of(standing: Standing, is_sample: Bool) -> Rank {
  :missing or :stale | false => :unanswered
  :missing or :stale | true  => :unanswered_sample
  :given             | false => :answered
  :given             | true  => :answered_sample
  :confirmed         | _     => :confirmed
}

fn Candidate.outranks(self, other: Candidate) -> Bool {
  Int(rank_of(@standing, @is_sample)) > Int(rank_of(other.standing, other.is_sample))
}

// A duplicate has the position of the copy that's kept.
pub type Fate = placed(Group) | duplicate(of: Size) | left_out

pub fn sort(candidates: [Candidate]) -> List<Fate> {
  claim result.size == candidates.size

  // A test goes where it was moved, if it fits there, and otherwise in the first group that it
  // fits.
  claim every i, candidate in candidates {
    if result[i] is :placed(group) {
      candidate.fits.has(group)
        and group
          == if candidate.moved_to is some(chosen) and candidate.fits.has(chosen) {
            chosen
          } else {
            candidate.fits[0]
          }
    }
  }

  // No test that fits is lost: it's placed, or else a test with the same text is. Nor is the
  // best answer among the copies.
  claim every i, candidate in candidates {
    match result[i] {
      :placed(_) => true
      :left_out => candidate.fits.is_empty()
      :duplicate(kept) => kept < result.size
        and result[kept] is :placed(_)
        and candidates[kept].text == candidate.text
        and not candidate.fits.is_empty()
        and not candidate.outranks(candidates[kept])
        and (kept < i or candidates[kept].outranks(candidate))
    }
  }

  // No text is placed twice.
  claim every i, a in candidates {
    every j, b in candidates {
      if result[i] is :placed(_) and result[j] is :placed(_) and a.text == b.text { i == j }
    }
  }

  kept = copies_to_keep(candidates)
  var fates = List<Fate>()
  for i, candidate in candidates {
    invariant fates.size == i and every j in 0..i { fates[j] == fate_of(candidates[j], j, kept) }

    fates.push(fate_of(candidate, i, kept))
  }

  fates
}

fn fate_of(candidate: Candidate, position: Size, kept: Map<Text, Size>) -> Fate {
  first = candidate.fits.first() else return :left_out
  if kept.get(candidate.text) is some(other) and other != position { return :duplicate(other) }
  if candidate.moved_to is some(chosen) and candidate.fits.has(chosen) {
    :placed(chosen)
  } else {
    :placed(first)
  }
}

// Picks one of the tests with each text.
fn copies_to_keep(candidates: [Candidate]) -> Map<Text, Size> {
  claim every candidate in candidates { candidate.fits.is_empty() or result.has(candidate.text) }
  claim every text, i in result {
    i < candidates.size and candidates[i].text == text and not candidates[i].fits.is_empty()
  }

  claim every at, candidate in candidates {
    if not candidate.fits.is_empty() {
      result.get(candidate.text) is some(i)
        and not candidate.outranks(candidates[i])
        and (i <= at or candidates[i].outranks(candidate))
    }
  }

  var kept = Map<Text, Size>()
  for i, candidate in candidates {
    if candidate.fits.is_empty() { continue }
    if kept.get(candidate.text) is some(earlier) {
      if not candidate.outranks(candidates[earlier]) { continue }
    }

    kept[candidate.text] = i
  }

  kept
}
