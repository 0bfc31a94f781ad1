// Keeps a job in a JSON file.
import io
import json
import system
import ./job { Job }
import ./old_formats
import ./plan { Plan }
import ./wording

pub type Failure { pub readonly message: LogLine }

pub type JobFile {
  path: Path,
  // This is the job that the file is known to hold. It's none after a save that failed, since that
  // may have been written all the same.
  saved: Job?,
  // The file holds one of these, unless another program has changed it.
  expected: List<List<u8>>,
}

// A file that isn't there is a new job, and isn't created until there's something to save.
pub fn open(path: Path) -> (JobFile, Plan) {
  contents = io.read(path) catch e {
    if e.reason is not :missing { fail Failure { message: "can't read the job: {e}" } }
    return (JobFile { path, saved: Job.new(), expected: [] }, Plan.blank())
  }

  found = decode(contents)
  (JobFile { path, saved: found.job, expected: [contents] }, found)
}

fn whole_job(contents: [u8]) -> Job {
  job = json.decode_saved<Job>(contents)
  old_formats.check_whole(contents)
  job
}

fn decode(contents: [u8]) -> Plan {
  job = whole_job(contents) catch e {
    fail Failure { message: "that file doesn't hold a job: {e}" }
  }

  Plan.of(job) catch refusal {
    reason = system.unquoted_line(wording.refusal(refusal, job.figures.kind))
    fail Failure { message: "the job in that file can't be built. {reason}" }
  }
}

pub fn JobFile.exists(self) -> Bool { not @expected.is_empty() }
pub fn JobFile.holds(self, job: Job) -> Bool { @saved == job }

// This won't overwrite what another program has put there since the file was read.
pub fn JobFile.save(edit self, job: Job) {
  if @holds(job) { return }
  contents = "{json.encode(job)}\n".into_bytes()
  @saved = none
  @expected.push_unique(contents)
  io.update(@path, wait: 1s, found => {
    if found is some(bytes) and not @expected.any(ours => ours == bytes) {
      fail Failure { message: "the job wasn't saved, because another program changed its file" }
    }

    copy contents
  }) catch io.Error(e) {
    fail Failure { message: "the job wasn't saved: {e}" }
  }

  (@saved, @expected) = (job, [contents])
}

// Saves the job unless it's still in the file, which may have been deleted or replaced since the
// last save.
pub fn JobFile.check_and_save(edit self, job: Job) {
  if @holds(job) and not @is_intact() { @saved = none }
  @save(job)
}

// Reading a named pipe could wait forever. If the file can't be read, saving it will say why.
fn JobFile.is_intact(self) -> Bool {
  (io.stat(@path)?.kind == :file and @expected.has(io.read(@path))) catch _ { false }
}
