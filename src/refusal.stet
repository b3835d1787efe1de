// Why a request was refused. The client is sent the case's name, and then its explanation.
pub table Refusal | explanation: Str {
  unknown         | "there's no such command"
  arguments       | "the command has the wrong number of arguments"
  bad_value       | "an argument is malformed or out of range"
  no_such_key     | "the press has no key with that number"
  locked          | "that would move a locked key"
  off_sheet       | "the page doesn't fit on the sheet"
  overlap         | "the page overlaps another"
  duplicate       | "another page has that name"
  mismatch        | "the page has a different row, first strip or width in another ink"
  no_draft        | "this connection has no draft, so begin again with JOB"
  no_pages        | "the job has no pages"
  busy            | "the job on the press has to be finished or canceled first"
  no_such_job     | "that job isn't on the press"
  no_such_page    | "the job has no page with that name"
  no_such_ink     | "the press or the page has no ink with that name"
}
