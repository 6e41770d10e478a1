// Checks the file for --save. Nothing here creates or changes a file.
import cli
import file_details
import io
import unix { FileInfo }
import ./input { Invalid }

// Refuses a folder, and a file whose folder is missing or isn't one.
pub fn check_folder(file: cli.File) {
  match io.stat(file.path())?.kind {
    some(:folder) => fail Invalid { why: "{file.text()} is a folder" }
    none if lacks_folder(file.path()) => fail Invalid {
      why: "{file.text()} has no folder to go in",
    }
    else => {}
  }
}

// `path` leads to nothing yet. If it's a link, a save makes the file at its far end.
fn lacks_folder(path: Path) -> Bool {
  // Following a link into a missing folder is denied.
  target = file_details.resolve_link(path) catch e {
    return e.reason is :missing | :not_folder | :denied
  }

  // Unlike `io.stat`, this needs no right to read the rest of the folder.
  target.display().ends_with("/")
    or FileInfo.open_parent(target, :read) is :failed(:missing | :not_folder)
}

// Refuses a file that the run was given, other than the car.
pub fn check_is_no_input(file: cli.File, release: cli.File, faults: [cli.File]) {
  if io.is_same_file(file.path(), release.path()) {
    fail Invalid { why: "{file.text()} is the release" }
  }

  if faults.any(given => io.is_same_file(file.path(), given.path())) {
    fail Invalid { why: "{file.text()} is a file of faults" }
  }
}
