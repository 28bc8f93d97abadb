// Judges a grouping by the rows that went into it. When a side part's answers can differ from row
// to row there are many right results, so the model can't say which to expect.
import ./graphs { Cell }
import ./model { Subject }

pub type Row = Map<Subject, Cell>

// A row after the grouping, which has its keys and all that can be carried, and its count of rows.
pub data Group { kept: Row, size: Cell }

// The deciding keys are those that the others don't determine.
pub data Groups { before: List<Row>, after: List<Group>, deciding_keys: List<Subject> }

fn agree(group: Group, row: Row) -> Bool { group.kept.all((subject, cell) => row[subject] == cell) }

pub fn Groups.keep_real_rows(self) -> Bool {
  @after.all(group => @before.any(row => agree(group, row)))
}

// There's one group for each value of the deciding keys, and it counts all the rows that have it.
pub fn Groups.are_whole(self) -> Bool {
  wanted = @before
    .group_by(row => @place_of(row))
    .map((place, rows) => { "{place}: {Cell.integer(rows.size)}" })

  @after.map(group => "{@place_of(group.kept)}: {group.size}").sorted() == wanted.sorted()
}

fn Groups.place_of(self, row: Row) -> Text { "{@deciding_keys.map(key => row[key])}" }

// Says whether some row had other values than its group kept.
pub fn Groups.had_choice(self) -> Bool {
  @before.any(row => not @after.any(group => agree(group, row)))
}
