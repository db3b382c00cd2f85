import file_details
import io
import system { FakeDisk }
import unix { FileIdentity }
import ./examples { born_at, places, stay }
import ./fake_files { history_of }
import ./stays { Stay }

// The fake disk has no times of birth of its own.
type Births {}

Births is FileInfo {
  fn id_of(self, _file: system.OpenFile) -> FileInfo.id_of {
    :ok(FileIdentity { mount: 1, created: 100 })
  }

  forward stat,
    stat_of,
    open_parent,
    read_folder,
    read_names,
    read_link_in,
    disk_space,
    get_attribute,
    read_attributes,
    check_access,
    has_writer_in,
    real_path_of,
    take_cause,
    forget_causes,
    are_new_files_private
}

with Fs, Disk, FileInfo, FileControl = FakeDisk.new()

// A stay of the file that's now at `path`.
fn sampled_as(paths: [Str], path: Str, born: Int? = 100) -> Stay {
  Fs.files[path] = []
  var held = stay(0, paths)
  held.occupant.file = FileId.of(io.open(system.any_path(path)))
  born_at(born, held)
}

fn surveyed(recorded: History) -> Survey {
  with FileInfo = Births {} { of_data(recorded, places()) }
}

test "a file matches only if it has the same time of birth" {
  born: Int? = each(100, 99, none)
  held = sampled_as(["/draft"], "/bbs/sub/3.msg", born)
  expect surveyed(history_of([:stay(held)])).moved.values()
    == if born == 100 { ["/bbs/sub/3.msg"] } else { [] }
}

test "a file that may match and can't be opened is unexamined, and no other file is" {
  recorded = history_of([:stay(sampled_as(["/draft"], "/bbs/3.msg"))])
  Fs.files["/bbs/4.msg"] = []
  for path in ["/bbs/3.msg", "/bbs/4.msg"] { file_details.chmod(system.any_path(path), 0) }
  expect surveyed(recorded)
    == Survey { moved: Map(), unexamined: Map.of_pairs([("/bbs/3.msg", :denied)]) }
}

test "a folder that can't be listed matters only if it's among the data" {
  recorded = history_of([:stay(sampled_as(["/draft"], "/bbs/sub/3.msg"))])
  (folder, is_data) = each(("/bbs", true), ("/bbs/sub", true), ("/bbs/error.log", false))
  io.make_folders("/bbs/error.log")
  file_details.chmod(system.any_path(folder), 0)
  expect surveyed(recorded).unexamined.keys() == if is_data { [copy folder] } else { [] }
}

test "a call that fails never hides a linked folder in silence" {
  // With no time of birth, there's no file to look for.
  recorded = history_of([:stay(sampled_as(["/draft"], "/disk2/3.msg", each(some(100), none)))])
  io.make_folders("/bbs")
  file_details.make_symlink("/disk2", "/bbs/general")

  passing = each(0..=30)
  Fs.failing_calls = [passing]
  survey = surveyed(recorded) catch e {
    expect e.path == "/proc/locks"
    return
  }

  is_named = survey.stray_links == ["/bbs/general"]
  expect is_named or survey.unexamined.any((path, _) => "/bbs/general".starts_with(path))
  if passing == 30 { expect is_named and not Fs.failing_calls.is_empty() }  // No call was left out.
}

test "a call that fails never hides a file in silence" {
  is_linked = each(false, true)
  held = sampled_as(["/draft"], if is_linked { "/draft" } else { "/bbs/sub/3.msg" })
  io.make_folders("/bbs/sub")
  if is_linked { file_details.make_symlink("/draft", "/bbs/sub/3.msg") }

  recorded = history_of([:stay(held)])
  for passing in 0..99 {
    Fs.failing_calls = [passing]
    survey = surveyed(recorded) catch e {
      expect e.path == "/proc/locks"
      continue
    }

    is_found = survey.moved.values() == ["/bbs/sub/3.msg"]
    expect is_found or survey.unexamined.any((path, _) => "/bbs/sub/3.msg".starts_with(path))
    if not Fs.failing_calls.is_empty() {
      expect is_found and survey.unexamined.is_empty()
      return
    }
  }

  panic("a survey makes more calls than this tries")
}
