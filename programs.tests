test "a closed program is kept until its last job has ended, and no longer" {
  var programs = Programs()
  program = programs.open()
  for job in JobId(1)..=3 { programs.promise(program, job) }
  ended_first = each(0..=3)
  for job in 1..=ended_first {
    programs.tell(program, Notice { job: JobId(job), outcome: :finished })
  }

  for _ in 0..each(1, 2) { programs.close(program) }
  for job in ended_first + 1..=3 {
    expect programs.all.size() == 1 and not programs.is_open(program)
    expect programs.next_notice(program) is none
    programs.tell(program, Notice { job: JobId(job), outcome: :failed(:hung) })
  }

  expect programs.all.size() == 0
}
