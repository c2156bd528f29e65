// Something that each of a queue's jobs has any number of, such as the buffers that it writes. One
// list for all of the jobs saves an allocation for each.

import ./notices { JobId, Loss }

pub data Row<Item: Plain + Equal> { job: JobId, item: Item }

pub type Ledger<Item: Plain + Equal> { pub readonly rows: Deque<Row<Item>> = Deque() }
  claim is_in_order_of_job(@rows.items())

spec fn is_in_order_of_job<Item: Plain + Equal>(rows: [Row<Item>]) -> Bool {
  every j in 0..rows.size {
    every i in 0..j { rows[i].job <= rows[j].job }
  }
}

pub spec fn Ledger.has(self, job: JobId, item: Item) -> Bool {
  any row in @rows { row.job == job and row.item == item }
}

pub fn Ledger.new() -> Ledger<Item> { Ledger {} }

// Gives the newest job another row. It's inline because a call would cost each submission 2%.
pub inline fn Ledger.add(edit self, job: JobId, item: Item) {
  proved require every row in @rows { row.job <= job }
  claim @rows.items() == old @rows.items() + [Row { job, item }]

  @rows.push_back(Row { job, item })
}

// Removes the rows of the oldest job.
pub fn Ledger.retire(edit self, job: JobId) {
  proved require every row in @rows { job <= row.job }
  claim every row in @rows { row.job != job and (old @rows).items().has(row) }
  claim every row in old @rows { row.job == job or @rows.items().has(row) }

  while @rows.first() is some(row) and row.job == job { @rows.pop_front() }
}

// Removes the rows of the lost jobs.
pub fn Ledger.withdraw(edit self, lost: Map<JobId, Loss>) {
  claim @rows.items() == (old @rows).items().filter(row => not lost.has(row.job))

  @rows.retain(row => not lost.has(row.job))
}
