// How many jobs the system has room for, and which thread each of them runs on.
import cores
import io
import tasks
import unix { Process }

// A job's thread takes two, and its test nine: its pipes, its transcript's files, and handles on
// its processes. A start needs a few more, which come out of the spare ones.
const files_per_job = 11
const spare_files = 32

// A test shouldn't fail to start just because the others have used up the bench's open files.
pub fn count_that_fits(wanted: Size) -> Size {
  :ok(max_files, _) = Process.resource_limit(:files) else return wanted
  if max_files == unix.unlimited { return wanted }

  // The bench may have inherited any number of them. Without /proc, it has to hope for few.
  already_open = io.list_names("/proc/self/fd").size catch _ { 0 }
  min(wanted, max((max_files - already_open - spare_files) / files_per_job, 1))
}

// Stet allows this many besides the main one. Any more jobs than that share them.
const max_threads = 255

// Runs `job` this many times at once, and returns when they've all ended. Call this in main's own
// task.
pub fn run_on_threads(job_count: Size, job: concurrent fn()) {
  // Core 0 gets no job, so that it's always free to print results and to notice signals.
  threads = min(job_count, max_threads)
  cores.each(1 + threads, core => {
    if core > 0 {
      tasks.each_index(share_of(core, threads, job_count), _ => job())
    }
  })
}

// How many jobs a thread gets. They're dealt evenly, and the first threads each get one of those
// that are left over. Threads are numbered from 1.
fn share_of(thread: Int, threads: Size, job_count: Size) -> Int {
  job_count / threads + if thread <= job_count % threads { 1 } else { 0 }
}
