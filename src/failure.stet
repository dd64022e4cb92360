// Why the program has to end with an error. main prints the message.
pub data Failure { message: LogLine }
