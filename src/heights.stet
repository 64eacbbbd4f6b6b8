// What gives way in a small window, so that the draft can still be seen.

const least_draft_rows = 3

// The rows that each part of the draft's screen takes. The draft itself has the rest.
pub data Heights {
  title: Size = 1,
  clock: Size,
  separator: Size = 1,
  provenance: Size,
  legend: Size = 1,
  slip: Size,
  question: Size,
  save_failure: Size,
  notice: Size,
  help: Size,
}

fn Heights.warnings(self) -> Int { @clock + @slip + @save_failure + @notice }

fn Heights.total(self) -> Int {
  @title + @separator + @provenance + @legend + @question + @help + @warnings()
}

// Takes rows from one part after another, until the draft has enough in a window of that many.
pub fn Heights.fitted(self, rows: Size) -> Heights {
  // From ten rows up the draft gets three, and nothing gives way unless it has to.
  claim if rows >= 10 and @question <= 1 { rows - result.total() == max(rows - @total(), 3) }
  claim if rows - @total() >= 3 { result == self }

  // The color key and the help go first, and warnings last.
  claim if result.legend + result.help > 0 {
    result == Heights { ..self, legend: result.legend, help: result.help }
  }

  claim if result.warnings() < @warnings() { result.total() == result.warnings() + @question }

  var fitted = self, excess = max(@total() + least_draft_rows - rows, 0)
  give_way(edit fitted.legend, edit excess)
  give_way(edit fitted.help, edit excess)
  give_way(edit fitted.provenance, edit excess)
  give_way(edit fitted.separator, edit excess)
  give_way(edit fitted.title, edit excess)
  give_way(edit fitted.slip, edit excess, keeping: 1)
  give_way(edit fitted.clock, edit excess, keeping: 1)
  give_way(edit fitted.save_failure, edit excess, keeping: 1)
  give_way(edit fitted.notice, edit excess, keeping: 1)
  fitted
}

fn give_way(edit height: Size, edit excess: Int, keeping: Size = 0) {
  given = min(max(height - keeping, 0), excess)
  height -= given
  excess -= given
}
