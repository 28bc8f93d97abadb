// Judges a grouping by the rows that went into it. When a side part's answers can differ from row
// to row there are many right results, so the model can't say which to expect.
import ./graphs { Cell }
import ./model { Subject }

pub type Row = Map<Subject, Cell>

// The rows on each side of a grouping. Those after it have its keys, and all that can be carried.
pub data Groups { before: List<Row>, after: List<Row> }

fn agree(group: Row, row: Row) -> Bool { group.all((subject, cell) => row[subject] == cell) }

pub fn Groups.keep_real_rows(self) -> Bool {
  @after.all(group => @before.any(row => agree(group, row)))
}

// Says whether some row had other values than its group kept.
pub fn Groups.had_choice(self) -> Bool {
  @before.any(row => not @after.any(group => agree(group, row)))
}
