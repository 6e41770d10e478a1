// Checks the file for --save before the run, and writes the car to it afterward.
import cli
import file_details
import io
import tasks
import unix { FileInfo }
import ./car { Car, Spare }
import ./input { WrongOption }
import ./supply { microjoules_per_wh }
import ./verdict { Findings }

// The file for --save, and the run's files that it mustn't replace.
pub data Destination { file: cli.File, release: cli.File, faults: List<cli.File> }

// Why the car can't be saved to that file.
pub data CantSave { why: Text }

// Refuses a file that's sure to be wrong, without creating or changing it.
pub fn Destination.check(self) {
  {
    check_folder(@file)
    @check_is_no_input()
  } catch e {
    // Any other trouble with the file is left for saving to report.
    if e is CantSave(refusal) { fail WrongOption { why: "--save: {refusal.why}" } }
  }
}

// Saves even after a signal. `as_read` is the car without this stop's options.
pub fn Destination.save(self, as_read: Car, findings: Findings, spares: [Spare?]) {
  claim before io.save { Destination.check_is_no_input returned _ }

  text = as_read.next_file(findings.charge / microjoules_per_wh, findings.versions, spares)
  tasks.uncanceled(forever, () => {
    // A link may have been made during the run.
    @check_is_no_input()
    io.save(@file.path(), text)
  }) catch io.Error(e) {
    fail CantSave { why: e.unquoted() }
  }
}

// Refuses a folder, and a file whose folder is missing or isn't one.
fn check_folder(file: cli.File) {
  match io.stat(file.path())?.kind {
    some(:folder) => fail CantSave { why: "{file.text()} is a folder" }
    none if lacks_folder(file.path()) => fail CantSave {
      why: "{file.text()} has no folder to go in",
    }
    else => {}
  }
}

// `path` leads to nothing yet. If it's a link, a save makes the file at its far end.
fn lacks_folder(path: Path) -> Bool {
  // Following a link into a missing folder is denied.
  target = file_details.resolve_link(path) catch e {
    return e.reason is :missing | :not_folder | :denied
  }

  // Unlike `io.stat`, this needs no right to read the rest of the folder.
  target.display().ends_with("/")
    or FileInfo.open_parent(target, :read) is :failed(:missing | :not_folder)
}

// Refuses a file that the run was given, other than the car.
fn Destination.check_is_no_input(self) {
  if io.is_same_file(@file.path(), @release.path()) {
    fail CantSave { why: "{@file.text()} is the release" }
  }

  if @faults.any(given => io.is_same_file(@file.path(), given.path())) {
    fail CantSave { why: "{@file.text()} is a file of faults" }
  }
}
