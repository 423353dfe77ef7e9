import ./clusters { clusters }
import ./samples { job_of, plain_cloth, rectangle, seam_of }
import ./small_worlds { can_match, small_job }

fn all_clusters(job: Job) -> List<Cluster> { clusters(job, job.match_indexes()) }

test "seams and places are matched just if trying every position matches them" (seed: u32) {
  job = small_job(seed)
  for cluster in all_clusters(job) {
    match solve(job, cluster, Rules { fits_width: true }) {
      :solved(_) => expect can_match(job, cluster.matches)
      :impossible(blamed) => expect not can_match(job, blamed)
      :gave_up => panic("a small job is always decided")
    }
  }
}

// Each piece has two seams to the next, which can both be matched in two ways.
test "a contradiction is found without trying every way to match the pieces before it" {
  var seams = List.filled_by(118, i => seam_of((i / 2, 1, 2), (i / 2 + 1, 1, 4 * (i % 2))))
  seams.push(seam_of((58, 1, 2), (59, 6, 0)))
  job = job_of(List.filled(60, rectangle(20, 20)), seams, plain_cloth, tolerance: 2)
  rules = Rules { fits_width: true, patience: 100_000 }
  expect solve(job, all_clusters(job)[0], rules) is :impossible([116, 117, 118])
}
