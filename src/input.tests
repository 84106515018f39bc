// test/exec.py has real commands read these.
import exec { FakeExec, FakeStreams, Scripts }
import io
import system { FakeDisk }

with Exec, Scripts = FakeExec.new(), Net = FakeStreams.new()
with Fs, Disk, FileInfo, FileControl = FakeDisk.new()

test "a long input goes to the spare folder just when the disk has no room for it" {
  io.make_folders("bus")
  io.make_folders("/dev/shm")
  is_full = each(true, false)
  if is_full { Disk.write_at.answer_next(:failed(:full)) }
  _ = open(List.filled(1 << 20, 'x'), "bus")
  expect Exec.from_file.calls.size == 1 and Disk.write_at.calls.size == if is_full { 2 } else { 1 }
  expect io.list_names("bus").is_empty() and io.list_names("/dev/shm").is_empty()
}
