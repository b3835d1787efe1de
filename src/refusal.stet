// Why a request was refused. The client is sent the case's name, and then its explanation.
pub table Refusal | explanation: Str {
  unknown         | "there's no such command"
  arguments       | "the command has the wrong number of arguments"
}
