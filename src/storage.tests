import system { FakeDisk }
import tasks
import ./testing/samples { titled }

with Fs, Disk, FileInfo, FileControl = FakeDisk.new()

test "a new psalm gets a file once it has something in it" {
  var file = PsalmFile.open("23.json")
  file.save("23.json", Psalm.new())
  expect not io.exists("23.json")

  file.save("23.json", titled("a"))
  expect load("23.json") == titled("a") and not file.is_behind(titled("a"))
}

test "of two desks that save one file at once, one succeeds and the other is told" {
  opened = PsalmFile.open("23.json")
  titles: List<Text> = ["a", "b"]
  succeeded = tasks.map(titles, title => {
    var file = copy opened
    file.save("23.json", titled(title)) catch ChangedElsewhere(_) { return false }
    true
  })

  expect succeeded[0] != succeeded[1]
  expect load("23.json").title == if succeeded[0] { "a" } else { "b" }
}

test "after saves that fail, the file is whole, and the next save works and lasts" {
  var file = PsalmFile.open("23.json")
  file.save("23.json", titled("a"))
  simulate(
    () => for title in ["b", "c"] {
      file.save("23.json", titled(title)) catch _ {}
    }
  )
  expect load("23.json").verses == samples.shepherd().verses

  last = titled(each("a", "b", "d"))
  file.save("23.json", last)
  Disk.restart(0)
  expect load("23.json") == last
}

test "saving goes on once the other program's file is taken away, or the desk's is put back" {
  var file = PsalmFile.open("23.json")
  file.save("23.json", titled("a"))
  io.save("23.json", "")
  expect file.save("23.json", titled("b")) fails ChangedElsewhere {}
  expect file.is_behind(titled("a"))

  if each(false, true) { io.remove("23.json") } else { io.save("23.json", titled("a").to_json()) }
  file.save("23.json", titled("a"))
  expect load("23.json") == titled("a") and not file.is_behind(titled("a"))
}

test "a new psalm whose edits were undone before they were saved gets no file" {
  var file = PsalmFile.open("23.json")
  file.follow(titled("a"))
  file.close("23.json", Psalm.new())
  expect not io.exists("23.json")
}

test "an edit that's undone isn't left in the file by saves that failed after writing it" {
  var file = PsalmFile.open("23.json")
  file.save("23.json", titled("a"))

  // The first save fails once its file is in place, and so does each retry.
  Disk.syncs_before_failure = 1
  for _ in 0..each(1..=3) {
    expect file.save("23.json", titled("b")) fails io.Error { .. }
  }

  expect load("23.json") == titled("b")

  Disk.syncs_before_failure = none
  file.close("23.json", titled("a"))
  expect load("23.json") == titled("a")
}
