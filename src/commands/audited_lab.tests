// The lab that takes job lists away, for the tests of crashes and of restoring.
import server/scenarios { move_clock, read_file, remove_file, run_command, write_file }
import /src/main { rows_of }

// `age` is how long the lab has had the job.
pub data GivenJob {
  name: Text,
  conditions: List<Text>,
  result_path: Text,
  retry_of: Text,
  age: Duration = 0s,
  answer: Text? = none,
}

// A lab that keeps its own books, for a campaign with two axes.
pub data Lab { jobs: List<GivenJob> = [], last_batch: Int = 0 }

// Takes the lists away. It fails the test on a job that it has been given before, or on a repeated
// point that isn't a recorded retry.
pub fn Lab.collect_lists(edit self) {
  for batch in 1..=9 {
    path = "c/jobs/batch-{batch.zero_pad(4)}.csv"
    if read_file(path) is none { continue }
    expect batch > @last_batch
    for row in rows_of(path) {
      job = GivenJob {
        name: row[0],
        conditions: row[1..3],
        result_path: "c/{row[3]}",
        retry_of: row[4],
      }

      earlier = @jobs.last_where(other => other.conditions == job.conditions)
      expect job.retry_of == (earlier?.name else "")
      expect job.name.starts_with("{(@jobs.size + 1).zero_pad(4)}-")
      @jobs.push(job)
    }

    remove_file(path)
    @last_batch = batch
  }
}

pub fn Lab.wait(edit self, time: Duration) {
  move_clock(time)
  for edit job in @jobs { job.age += time }
}

// Answers most of the jobs that are out, with results rough enough to call for more.
pub fn Lab.answer(edit self, seed: Int) {
  for position, edit job in @jobs {
    if job.answer is not none { continue }
    answer = match (seed + position) % 8 {
      0 => continue
      1 => "lost"
      2 => "failed: \"stiff\", at step {position}"
      else => "{F64((seed + position * position) % 31) / 3.0}"
    }

    write_file(job.result_path, "{answer}\n")
    job.answer = answer
  }
}

// The campaign counts just the jobs that the lab was given, and has only numbers that it reported.
pub fn Lab.audit(self) {
  expect @jobs.size <= 40
  expect run_command("status c").stdout.contains("Jobs: {@jobs.size} issued")
  runs = rows_of("c/runs.csv")
  expect runs.size == @jobs.size
  for position, job in @jobs {
    run = runs[position]
    expect run[0] == job.name and run[1..3] == job.conditions and run[7] == job.retry_of
    expect if run[3] == "finished" { job.answer == run[4] } else { run[4] == "" }
  }
}
