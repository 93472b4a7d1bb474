import tasks
import unix { FakeProcess }
import ./export { disk_with_tutorials, export_text, first_draft }

with Fs, Disk, FileInfo, FileControl = disk_with_tutorials(), Process = FakeProcess.new()

test "a file that's saved after an export's second look has read it isn't destroyed" {
  export_text(first_draft)
  inspected = inspect("out", "/books/t.md", none)
  check_unchanged_since("out", inspected)
  _ = tasks.sleep(1s)
  name = each("notes", "01-one/src/a")
  io.Folder.open_to_edit("out").open_to_write(name).write_at(0, "9\n")
  expect check_unchanged_since("out", inspected) fails NotOurs { name }
}
