// Packs, unpacks and inspects blocks on every core, while one more thread reads and writes.
import cores
import queue
import ./block
import ./faults
import ./fingerprint { Fingerprint }
import ./meter { Constants }
import ./recording { Recording }
import ./selection { Selection }

pub type Job =
  | pack(Recording, Fingerprint)
  | unpack(List<u8>, Selection)
  | inspect(List<u8>, faults.Query)

pub type Outcome =
  | packed(block.Packed)
  | unpacked(Recording)
  | inspected(faults.Findings)
  | malformed

// Jobs are numbered, since they finish in any order.
pub type Queues { jobs: queue.Queue<(Int, Job)>, outcomes: queue.Queue<(Int, Outcome)> }

// Provide new queues around each call of `standing_by`.
pub locked port Work = Queues { on_jobs, on_outcomes }

pub fn Queues.new() -> Queues {
  Queues { jobs: queue.Queue.new(jobs_in_hand()), outcomes: queue.Queue.new(jobs_in_hand()) }
}

fn Queues.on_jobs(
  edit self,
  take request: queue.Request<(Int, Job)>,
) -> queue.Response<(Int, Job)> {
  @jobs.handle(request)
}

fn Queues.on_outcomes(
  edit self,
  take request: queue.Request<(Int, Outcome)>,
) -> queue.Response<(Int, Outcome)> {
  @outcomes.handle(request)
}

fn jobs(take request: queue.Request<(Int, Job)>) -> queue.Response<(Int, Job)> {
  Work.on_jobs(request)
}

fn outcomes(take request: queue.Request<(Int, Outcome)>) -> queue.Response<(Int, Outcome)> {
  Work.on_outcomes(request)
}

// `cores.each` starts at most 256 threads.
const max_workers = 255

fn worker_count() -> Int { min(cores.count(), max_workers) }

// One more than there are workers, so that none of them waits for its next job to be read.
fn jobs_in_hand() -> Int { worker_count() + 1 }

// Runs `body`, which may call `in_order`, with workers standing by.
pub fn standing_by<E: Copy>(body: concurrent fn() fails E) fails E {
  cores.each(worker_count() + 1, core => {
    if core > 0 { return work() }
    body()
    queue.close(jobs)
  })
}

fn work() {
  // Each outcome goes back under the number of the job that it's for.
  claim before report(number, outcome) {
    last take_job returned some((taken, job))
      and number == taken
      and last outcome_of(done, _) returned found
      and identical(done, job)
      and identical(found, outcome)
  }

  var known = Constants()
  while take take_job() is some((number, job)) {
    if not report(number, outcome_of(job, edit known)) { return }
  }
}

fn take_job() -> (Int, Job)? {
  if take queue.pop(jobs) is :ok(numbered) { numbered } else { none }
}

fn report(number: Int, take outcome: Outcome) -> Bool { queue.put(outcomes, (number, outcome)) }

fn outcome_of(take job: Job, edit known: Constants) -> Outcome {
  claim match old job {
    :pack(_, text) => result is :packed(packed) and packed.text == text
    :unpack(packed, selection) => if block.unpack(packed) returns frames {
      result is :unpacked(found) and found == selection.of(frames)
    } else {
      result is :malformed
    }
    :inspect(packed, query) => if block.read(packed) returns contents {
      result is :inspected(found) and found == faults.find(contents, query)
    } else {
      result is :malformed
    }
  }

  match take job {
    :pack(frames, text) => :packed(block.pack(frames, text, edit known))
    :unpack(packed, selection) => {
      frames = block.unpack(packed) catch _ { return :malformed }
      :unpacked(selection.of(frames))
    }
    :inspect(packed, query) => {
      contents = block.read(packed) catch _ { return :malformed }
      :inspected(faults.find(contents, query))
    }
  }
}

// Has the jobs from `next` done, and passes their outcomes to `finish` in the same order.
pub fn in_order<E>(next: fn() -> Job? fails E, finish: fn(take Outcome) fails E) fails E {
  // Jobs are numbered from 0 as they come, and none is left out.
  claim before hand_out(number, job) {
    number == hand_out.calls.size
      and ask.calls.size == number + 1
      and last ask returned some(asked)
      and identical(asked, job)
  }

  // However long the recording is, only so many jobs are held at once.
  claim before hand_out(_, _) {
    last jobs_in_hand returned most and hand_out.calls.size - pass_on.calls.size < most
  }

  // The nth outcome to be passed on is one that came back under the number n.
  claim before pass_on(outcome, _) {
    any collect() returned back { back.0 == pass_on.calls.size and identical(back.1, outcome) }
  }

  // It only ends once the jobs have run out, and each has had its outcome passed on.
  claim if succeeds {
    last ask returned none
      and ask.calls.size == hand_out.calls.size + 1
      and pass_on.calls.size == hand_out.calls.size
  }

  // If the input fails, the jobs that came before the failure aren't lost.
  claim pass_on.calls.size == hand_out.calls.size or pass_on failed

  var early = Map<Int, Outcome>(), started = 0, finished = 0, has_more = true
  var failure: E? = none
  in_hand = jobs_in_hand()
  while has_more or finished < started {
    invariant finished <= started
      and started == hand_out.calls.size
      and finished == pass_on.calls.size
    invariant ask.calls.size == started + Int(not has_more)
    invariant has_more or failure is not none or last ask returned none
    invariant every number, outcome in early {
      any collect() returned back { back.0 == number and identical(back.1, outcome) }
    }

    if has_more and started - finished < in_hand {
      asked = ask(next) catch e {
        failure = e
        none
      }

      some(job) = asked else {
        has_more = false
        continue
      }

      hand_out(started, job)
      started += 1
    } else if early.swap_remove(finished) is some(outcome) {
      pass_on(outcome, finish)
      finished += 1
    } else {
      (number, outcome) = collect()
      early[number] = outcome
    }
  }

  if take failure is some(e) { fail e }
}

// A claim can only speak of calls to functions that have names.
fn ask<E>(next: fn() -> Job? fails E) -> Job? fails E { next() }
fn pass_on<E>(take outcome: Outcome, finish: fn(take Outcome) fails E) fails E { finish(outcome) }

fn hand_out(number: Int, take job: Job) {
  if not queue.put(jobs, (number, job)) { panic("jobs are taken") }
}

fn collect() -> (Int, Outcome) {
  :ok(numbered) = take queue.pop(outcomes) else panic("each job has an outcome")
  numbered
}
