// The program's own exit codes.
import ./verdict { Verdict }

// A wrong option or file. `cli.report` gives the same code for a command line that it can't read.
pub const refused: u8 = 2

// A car that isn't ready matters more than a file that wasn't written.
pub table after_run(outcome: Verdict, has_failed_to_save: Bool) -> u8 {
  :up_to_date           | false => 0
  :ready                | false => 1
  :not_ready            | _     => 3
  :up_to_date or :ready | true  => 4
}
