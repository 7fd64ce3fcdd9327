// Why a run stopped, in the words and the exit code that the adviser gets.

pub table Fault | exit_code: u8 {
  forecast      | 1
  setup         | 2
  output        | 3
}

pub data Failure { fault: Fault, message: Text }
