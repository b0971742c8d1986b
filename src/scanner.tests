import file_details
import io
import system { FakeDisk }
import tasks
import unix { FileIdentity }

with Fs, Disk, FileInfo, FileControl = FakeDisk.new()

fn stage(path: Str, size: Size) { Fs.files["stage/{path}"] = List.filled(size, u8(0)) }

fn Scan.sizes(self) -> List<Int> { @files.map((_, file) => Int(file.size)).sorted() }

fn scan_stage(known: Map<Inode, Sighting> = Map()) -> Scan { scan("stage", known) }

test "files count at any depth, whatever their names" {
  stage("a", 1)
  stage(".b.part", 2)
  stage("night 1/obs.ms/table.f0", 3)
  stage(system.decode_file_name([0xff, '\n']), 4)
  expect scan_stage().sizes() == [1, 2, 3, 4]
}

test "a file with two names counts once, and symbolic links and pipes don't count" {
  stage("a", 1)
  Fs.files["elsewhere/large"] = List.filled(99, u8(0))
  file_details.make_hard_link("stage/a", "stage/b")
  file_details.make_symlink("../elsewhere", "stage/folder-link")
  file_details.make_symlink("../elsewhere/large", "stage/file-link")
  file_details.make_pipe("stage/pipe", 0o600)
  expect scan_stage().sizes() == [1]
}

test "a file counts even if it can't be opened" {
  stage("private", 5)
  file_details.chmod("stage/private", 0)
  expect scan_stage().sizes() == [5]
}

test "a folder that can't be read fails the scan, unless it's lost+found" {
  expect scan_stage() fails io.Error { reason: :missing, .. }
  stage("a", 1)
  stage("lost+found/x", 2)
  file_details.chmod("stage/lost+found", 0)
  expect scan_stage().sizes() == [1]

  stage("private/x", 3)
  file_details.chmod("stage/private", 0)
  expect scan_stage() fails io.Error { reason: :denied, .. }
}

test "a file's birth time is only read again once the file has changed" {
  stage("a", 1)
  FileInfo.id_of.answer_next(:ok(FileIdentity { mount: 1, created: 77 }))
  first = scan_stage()
  expect scan_stage(first.files).files.values().map(file => file.created) == [77]

  _ = tasks.sleep(1s)
  io.rename("stage/a", "stage/b")
  FileInfo.id_of.answer_next(:ok(FileIdentity { mount: 1, created: 78 }))
  expect scan_stage(first.files).files.values().map(file => file.created) == [78]
}
