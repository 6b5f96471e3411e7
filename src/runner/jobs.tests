test "every job is dealt to a thread, and no thread gets two more than another" {
  job_count = each(1, 2, 254, 255, 256, 300, 509, 510, 511, 1000)
  threads = min(job_count, max_threads)
  shares = List.filled_by(threads, at => share_of(at + 1, threads, job_count))
  expect shares.sum() == job_count and (try shares.max()) - (try shares.min()) <= 1
}
