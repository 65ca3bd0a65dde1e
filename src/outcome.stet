// How a report or an answer ends the program.

pub table Outcome | exit_code: u8 {
  clean           | 0
  faulty          | 1
  incomplete      | 3
}
