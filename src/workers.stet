// Packs and unpacks blocks on every core, while one more thread reads and writes.
import cores
import queue
import ./block
import ./fingerprint { Fingerprint }
import ./meter { Constants }
import ./recording { Recording }

pub type Job = pack(Recording, Fingerprint) | unpack(List<u8>)
pub type Outcome = packed(block.Packed) | unpacked(Recording) | malformed

// Jobs are numbered, since they finish in any order.
pub type Queues { jobs: queue.Queue<(Int, Job)>, outcomes: queue.Queue<(Int, Outcome)> }

// Provide new queues around each call of `standing_by`.
pub locked port Work = Queues { on_jobs, on_outcomes }

pub fn Queues.new() -> Queues {
  Queues { jobs: queue.Queue.new(jobs_in_hand()), outcomes: queue.Queue.new(jobs_in_hand()) }
}

fn Queues.on_jobs(
  edit self,
  take request: queue.Request<(Int, Job)>,
) -> queue.Response<(Int, Job)> {
  @jobs.handle(request)
}

fn Queues.on_outcomes(
  edit self,
  take request: queue.Request<(Int, Outcome)>,
) -> queue.Response<(Int, Outcome)> {
  @outcomes.handle(request)
}

fn jobs(take request: queue.Request<(Int, Job)>) -> queue.Response<(Int, Job)> {
  Work.on_jobs(request)
}

fn outcomes(take request: queue.Request<(Int, Outcome)>) -> queue.Response<(Int, Outcome)> {
  Work.on_outcomes(request)
}

// `cores.each` starts at most 256 threads.
const max_workers = 255

fn worker_count() -> Int { min(cores.count(), max_workers) }

// One more than there are workers, so that none of them waits for its next job to be read.
fn jobs_in_hand() -> Int { worker_count() + 1 }

// Runs `body`, which may call `in_order`, with workers standing by.
pub fn standing_by<E: Copy>(body: concurrent fn() fails E) fails E {
  cores.each(worker_count() + 1, core => {
    if core > 0 { return work() }
    body()
    queue.close(jobs)
  })
}

fn work() {
  var known = Constants()
  while take queue.pop(jobs) is :ok((number, job)) {
    if not queue.put(outcomes, (number, outcome_of(job, edit known))) { return }
  }
}

fn outcome_of(take job: Job, edit known: Constants) -> Outcome {
  match take job {
    :pack(frames, text) => :packed(block.pack(frames, text, edit known))
    :unpack(packed) => :unpacked(block.unpack(packed) catch _ { return :malformed })
  }
}

// Has the jobs from `next` done, and passes their outcomes to `finish` in the same order.
pub fn in_order<E>(next: fn() -> Job? fails E, finish: fn(take Outcome) fails E) fails E {
  var early = Map<Int, Outcome>(), started = 0, finished = 0, has_more = true
  in_hand = jobs_in_hand()
  while has_more or finished < started {
    if has_more and started - finished < in_hand {
      some(job) = next() else {
        has_more = false
        continue
      }

      if not queue.put(jobs, (started, job)) { panic("jobs are taken") }
      started += 1
    } else if early.swap_remove(finished) is some(outcome) {
      finish(outcome)
      finished += 1
    } else {
      :ok((number, outcome)) = queue.pop(outcomes) else panic("each job has an outcome")
      early[number] = outcome
    }
  }
}
