// Saves a finding's files, and never replaces another reproducer.
import io
import ./findings { Finding, Reproducer }
import ./report
import ./stopwatch { despite_suspension }

// Saves the reproducer under the first name that no other has, and beside it its log and a note of
// where it came from. Returns the reproducer's path.
pub fn save(finding: Finding, folder: Path) -> Path {
  // However far the shrinking got, the file has bytes on which the parser failed in this way.
  claim before save_unless_taken(_, bytes) {
    bytes == finding.reproducer().bytes and finding.has_failed_on(bytes, finding.reproducer().log)
  }

  // Another reproducer's note and log are left alone.
  claim before save_note_and_log(_, _, _) { last save_unless_taken returned true }

  Reproducer { sighting, bytes, .. } = finding.reproducer()
  var name = sighting.case.name(), number = 1
  while not despite_suspension(() => save_unless_taken("{folder}/{name}.bin", bytes)) {
    number += 1
    name = "{sighting.case.name()}-{number}"
  }

  despite_suspension(() => save_note_and_log(finding, folder, name))
  "{folder}/{name}.bin"
}

fn save_note_and_log(finding: Finding, folder: Path, name: Str) {
  claim if succeeds {
    any io.save(_, contents, _) returned _ { contents == finding.reproducer().log }
  }

  // Each is tried even if the other can't be saved, since it may have an earlier run's to replace.
  io.save("{folder}/{name}.log", finding.reproducer().log) catch e {
    io.save("{folder}/{name}.txt", report.note(finding))
    fail e
  }

  io.save("{folder}/{name}.txt", report.note(finding))
}

// Returns whether the file now has these bytes. It's left as it was if it has any others.
fn save_unless_taken(file: Path, bytes: [u8]) -> Bool {
  claim before io.save_new(path, saved, _) { identical(path, file) and saved == bytes }
  claim if succeeds and result {
    io.save_new returned _ or any io.read(_, _) returned earlier { earlier == bytes }
  }

  io.save_new(file, bytes) catch io.Error { reason: :exists, .. } {
    // What can't be read may be another reproducer, and the next name costs nothing.
    is_same = has_contents(file, bytes) catch _ { false }
    if not is_same { return false }

    // Whoever wrote it may not have made it last.
    io.sync(file)
  }

  true
}

fn has_contents(file: Path, bytes: [u8]) -> Bool {
  // Reading a pipe could wait forever, and a file of another size may be huge.
  stat = io.stat(file) else return false
  stat.kind is :file and stat.size == bytes.size and io.read(file) == bytes
}
