// Sorts pieces into the sets that seams tie together, since each set can be matched by itself.
import ./job { Job }

// These are indexes of the job's pieces and matches.
pub data Cluster { members: List<Size>, matches: List<Size> }

// Puts every piece in one cluster, counting only the given matches. Members are in breadth-first
// order, so that a loop of seams closes soon after it opens.
pub fn clusters(job: Job, matches: [Size]) -> List<Cluster> {
  matches_at = matches_by_piece(job, matches)
  var found = List<Cluster>(), is_seen = List.filled(job.pieces.size, false)
  for start in 0..job.pieces.size {
    if is_seen[start] { continue }
    is_seen[start] = true
    var members: List<Size> = [start]
    var inside = Set<Size>()
    var at = 0
    while at < members.size {
      for index in matches_at[members[at]] {
        inside.add(index)
        for piece in job.match_at(index).pieces() {
          if not is_seen[piece] { members.push(piece) }
          is_seen[piece] = true
        }
      }

      at += 1
    }

    found.push(Cluster { members, matches: inside.keys().sorted() })
  }

  found
}

// For each piece, returns those of the given matches that have a point on it.
pub fn matches_by_piece(job: Job, matches: [Size]) -> List<List<Size>> {
  var found = List.filled(job.pieces.size, List<Size>())
  for index in matches {
    for piece in job.match_at(index).pieces() { found[piece].push(index) }
  }

  found
}
