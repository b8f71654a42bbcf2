// A tiny text editor that knows nothing about macros, apart from reading a counter.

pub type Edit =
  | insert(Text)
  | insert_number  // Types the value of a counter.
  | line_start
  | line_end
  | find(Text)         // Goes to where the line first has this text, and fails if it doesn't.
  | down(lines: Size)  // Goes to the start of a later line, and fails if there isn't one.

pub data Buffer { lines: List<Text>, row: Size = 0, column: Size = 0 }

// Returns false, and changes nothing, if the edit can't be made.
pub fn Buffer.apply(edit self, change: Edit, number: Int) -> Bool {
  match change {
    :insert(text) => @insert(text)
    :insert_number => @insert("{number}")
    :line_start => @column = 0
    :line_end => @column = @lines[@row].size
    :find(text) => @column = @lines[@row].find_bytes(text) else return false
    :down(count) => {
      if @row + count >= @lines.size { return false }
      @row += count
      @column = 0
    }
  }

  true
}

fn Buffer.insert(edit self, text: Str) {
  @lines[@row].insert(@column, text)
  @column += text.size
}

pub fn merge_edits(earlier: Edit, later: Edit) -> Edit? {
  match (earlier, later) {
    (:insert(first), :insert(second)) => :insert(first + second)
    (:down(first), :down(second)) => :down(try Size.of(first + second))
    else => none
  }
}
