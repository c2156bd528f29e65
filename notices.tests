test "a closed program is kept until its last job has ended, and no longer" {
  var mailboxes = Mailboxes()
  program = mailboxes.open()
  for job in JobId(1)..=3 { mailboxes.promise(program, job) }
  ended_first = each(0..=3)
  for job in 1..=ended_first {
    mailboxes.tell(program, Notice { job: JobId(job), outcome: :finished })
  }

  for _ in 0..each(1, 2) { mailboxes.close(program) }
  for job in ended_first + 1..=3 {
    expect mailboxes.all.size() == 1 and not mailboxes.is_open(program)
    expect mailboxes.next(program) is none
    mailboxes.tell(program, Notice { job: JobId(job), outcome: :failed(:hung) })
  }

  expect mailboxes.all.size() == 0
}
