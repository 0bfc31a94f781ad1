import system { FakeDisk, FakeLog }
import tasks
import ./samples { draw, plan_of }

with Fs, Disk, FileInfo, FileControl = FakeDisk.new(), Log = FakeLog.new()

test "failed saves leave a whole job in the file, and don't stop the next one" {
  jobs = ["e", "eu", "eun"].map(keys => plan_of(draw(keys)).job)
  var file = open("job.json").0
  file.save(jobs[0])
  simulate(() => {
    for job in jobs[1..] {
      file.save(job) catch _ {}
    }
  })

  expect jobs.has(open("job.json").1.job)
  file.save(jobs[0])
  expect open("job.json").1.job == jobs[0]
}

test "of two programs that save one job at once, one succeeds and the other is told" {
  jobs = ["eu", "en"].map(keys => plan_of(draw(keys)).job)
  if each(false, true) {
    var first = open("job.json").0
    first.save(plan_of(draw("e")).job)
  }

  opened = open("job.json").0
  var outcomes = List<Bool>()
  simulate(only: [], () => {
    outcomes = tasks.map(jobs, job => {
      var file = copy opened
      file.save(job) catch _ { return false }
      true
    })
  })

  expect outcomes.count(was_saved => was_saved) == 1
  expect outcomes.find(true) == jobs.find(open("job.json").1.job)
}

test "a file that can't be read isn't taken for a new job" {
  io.make_folders("job.json")
  expect open("job.json") fails Failure { .. }
}
