import system { FakeDisk, FakeLog }
import tasks
import ./sample_files { own_figures_in_first_format, own_figures_in_second_format }
import ./samples { draw, measured, plan_of, unlike_figures }

with Fs, Disk, FileInfo, FileControl = FakeDisk.new(), Log = FakeLog.new()

test "failed saves leave a whole job in the file, and don't stop the next one" {
  jobs = ["e", "eu", "eun"].map(keys => plan_of(draw(keys)).job)
  var file = open("job.json").0
  file.save(jobs[0])
  simulate(() => {
    for job in jobs[1..] {
      file.save(job) catch _ {}
    }
  })

  expect jobs.has(open("job.json").1.job)
  file.save(jobs[0])
  expect open("job.json").1.job == jobs[0]
}

test "of two programs that save one job at once, one succeeds and the other is told" {
  jobs = ["eu", "en"].map(keys => plan_of(draw(keys)).job)
  if each(false, true) {
    var first = open("job.json").0
    first.save(plan_of(draw("e")).job)
  }

  opened = open("job.json").0
  var outcomes = List<Bool>()
  simulate(only: [], () => {
    outcomes = tasks.map(jobs, job => {
      var file = copy opened
      file.save(job) catch _ { return false }
      true
    })
  })

  expect outcomes.count(was_saved => was_saved) == 1
  expect outcomes.find(true) == jobs.find(open("job.json").1.job)
}

test "a file that can't be read isn't taken for a new job" {
  io.make_folders("job.json")
  expect open("job.json") fails Failure { .. }
}

// Returns the tree once for each member that it has at any depth, with that one gone or else null.
fn with_a_part_lost(tree: json.Tree, leaves_null: Bool) -> List<json.Tree> {
  var damaged = List<json.Tree>()
  if tree is :list(items) {
    for at, item in items {
      for part in with_a_part_lost(item, leaves_null) {
        damaged.push(:list(items[..at] + [part] + items[at + 1..]))
      }
    }
  }

  if tree is :object(members) {
    for at, name in members.names {
      var changed = copy tree
      if leaves_null { _ = changed.put(name, :null) } else { _ = changed.remove(name) }
      damaged.push(changed)
      for part in with_a_part_lost(members.values[at], leaves_null) {
        _ = changed.put(name, part)
        damaged.push(changed)
      }
    }
  }

  damaged
}

test "a file is a job only if it's whole" {
  sketch = each(draw(""), draw("u"), measured("ueve", [(0, 1, :up, 800), (1, 3, :east, 2000)]))
  whole = json.encode(plan_of(sketch).job)
  expect decode(whole).job.sketch == sketch
  check_needs_every_part(whole)
}

test "an older file keeps its pipe and its figures, if it's whole" {
  found = decode(own_figures_in_first_format)
  expect found.job.pipes() == [:steel_half] and found.pieces[0].cut == :ready(160, 156)
  expect found.job.figures.valves == [4, 13, 15]
  expect found.job.figures.tee_runs == [[2, 12, 13], [10, 12, 13], [10, 12, 13]]
  check_needs_every_part(own_figures_in_first_format)
}

test "a file from before there were stock lengths keeps every figure, if it's whole" {
  figures = decode(own_figures_in_second_format).job.figures
  expect figures == unlike_figures(:metric_steel) and figures.stock_length == 0
  check_needs_every_part(own_figures_in_second_format)
}

test "a file that lacks one size's figure is refused" {
  whole = json.encode(Job.new())
  (from, to) = each(("[150,200,240]", "[150,200]"), ("[90,90,90],", ""), ("[110,", "[null,"))
  expect decode(whole.replace(from, to)) fails Failure { .. }
}

fn check_needs_every_part(whole: Str) {
  tree = json.Tree.read_json(whole) else panic("it's JSON")
  damaged = with_a_part_lost(tree, leaves_null: each(false, true))
  expect damaged.size == whole.count(":")
  for file in damaged { expect decode(file.json()) fails Failure { .. } }
  for size in 0..whole.size { expect decode(whole[..size]) fails Failure { .. } }
}

test "a list that's given twice isn't read as either" {
  whole = json.encode(plan_of(draw("eve")).job)
  expect decode(whole.replace(`"valves":[1]`, `"valves":[1],"valves":[]`)) fails Failure { .. }
}
