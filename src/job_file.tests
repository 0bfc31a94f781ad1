import system { FakeDisk, FakeLog }
import ./samples { draw, plan_of }

with Fs, Disk, FileInfo, FileControl = FakeDisk.new(), Log = FakeLog.new()

test "failed saves leave a whole job in the file, and don't stop the next one" {
  jobs = ["e", "eu", "eun"].map(keys => plan_of(draw(keys)).job)
  var file = open("job.json").0
  file.save(jobs[0])
  simulate(() => {
    for job in jobs[1..] {
      file.save(job) catch _ {}
    }
  })

  expect jobs.has(open("job.json").1.job)
  file.save(jobs[0])
  expect open("job.json").1.job == jobs[0]
}
