// Reads what a run has printed and saved.
import server/scenarios { read_file }

// Returns the line that counts the cases.
pub fn case_line(output: Str) -> Text { copy output.lines()[1] }

// Returns the line that counts the checks.
pub fn check_line(output: Str) -> Text { copy output.lines()[2] }

// Returns the count on either of those lines.
pub fn tried_count(line: Str) -> Int {
  line.strip_prefix("tried ")?.cut(' ').0.to_int() else panic("{line} has no count")
}

pub fn failures_in(output: Str) -> List<Str> {
  output.lines().filter_map(line => line.strip_prefix("FAILED: ")).sorted()
}

pub fn saved_files(output: Str) -> List<Str> {
  output.lines().map(line => line.trim()).filter(line => line.ends_with(".bin"))
}

// Returns the value on one line of the note beside a reproducer.
pub fn noted(file: Str, key: Str) -> Text {
  note = read_file(file.replace(".bin", ".txt")) else panic("{file} has no note")
  copy note.lines().filter_map(line => line.strip_prefix("{key}: "))[0]
}

// Returns the log beside a reproducer.
pub fn log_of(file: Str) -> Text {
  read_file(file.replace(".bin", ".log")) else panic("{file} has no log")
}
