// Keeps a job in a JSON file.
import io
import json { Json }
import system
import ./first_format { StepV1 }
import ./job { Job }
import ./plan { Plan }
import ./sketch { Measurement }
import ./wording

pub type Failure { pub readonly message: LogLine }

pub type JobFile {
  path: Path,
  // This is the job that the file is known to hold. It's none after a save that failed, since that
  // may have been written all the same.
  saved: Job?,
  // The file holds one of these, unless another program has changed it.
  expected: List<List<u8>>,
}

// A file that isn't there is a new job, and isn't created until there's something to save.
pub fn open(path: Path) -> (JobFile, Plan) {
  contents = io.read(path) catch e {
    if e.reason is not :missing { fail Failure { message: "can't read the job: {e}" } }
    return (JobFile { path, saved: Job.new(), expected: [] }, Plan.blank())
  }

  found = decode(contents)
  (JobFile { path, saved: found.job, expected: [contents] }, found)
}

// A SketchV1's fields have defaults, which would stand in for any that a file had lost. They can't
// be taken away without giving up the files that are already saved, so this type requires each one.
data WholeSketch is Json {
  point_count: Size,
  steps: List<StepV1>,
  valves: List<Size>,
  measurements: List<Measurement>,
}

fn whole_job(contents: [u8]) -> Job {
  job = json.decode_saved<Job>(contents)
  _ = json.parse(contents).at("sketch").decode<WholeSketch>()
  job
}

fn decode(contents: [u8]) -> Plan {
  job = whole_job(contents) catch e {
    fail Failure { message: "that file doesn't hold a job: {e}" }
  }

  Plan.of(job) catch refusal {
    reason = system.unquoted_line(wording.refusal(refusal, job.stock.kind))
    fail Failure { message: "the job in that file can't be built. {reason}" }
  }
}

pub fn JobFile.exists(self) -> Bool { not @expected.is_empty() }
pub fn JobFile.holds(self, job: Job) -> Bool { @saved == job }

// This won't overwrite what another program has put there since the file was read.
pub fn JobFile.save(edit self, job: Job) {
  if @holds(job) { return }
  contents = "{json.encode(job)}\n".into_bytes()
  @saved = none
  @expected.push_unique(contents)
  io.update(@path, wait: 1s, found => {
    if found is some(bytes) and not @expected.any(ours => ours == bytes) {
      fail Failure { message: "the job wasn't saved, because another program changed its file" }
    }

    copy contents
  }) catch io.Error(e) {
    fail Failure { message: "the job wasn't saved: {e}" }
  }

  (@saved, @expected) = (job, [contents])
}

// Saves the job unless it's still in the file, which may have been deleted or replaced since the
// last save.
pub fn JobFile.check_and_save(edit self, job: Job) {
  if @holds(job) and not @is_intact() { @saved = none }
  @save(job)
}

// Reading a named pipe could wait forever. If the file can't be read, saving it will say why.
fn JobFile.is_intact(self) -> Bool {
  (io.stat(@path)?.kind == :file and @expected.has(io.read(@path))) catch _ { false }
}
