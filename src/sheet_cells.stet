// How a sheet's cells are escaped and compared, and the ref that remembers a row as it was
// downloaded.
import codec
import csv
import sha256
import ../share/naming
import ../share/plans { Plan }
import ../share/sheet { Column, cell }

// Every column but the ref, in order.
pub const parts: List<Column> = [:kind, :name, :damage, :health, :armor, :retire, :reason]

// Says which of a column's cells a download puts a ' before, so that no spreadsheet changes them.
pub fn format_of(column: Column) -> csv.ColumnFormat {
  if column is :name | :reason { :words } else { :general }
}

// Takes out each ' that a download would have added. Some spreadsheets hide the first themselves,
// so a cell that's already as its ref remembers it is left alone.
pub fn unescaped(column: Column, text: Str, ref: Ref?) -> Text {
  plain = csv.unescape_formula(text)
  if plain == text or ref?.had(column, text) == true { return text }

  // The library also takes one off what only a column of codes would have marked, such as '45 Colt.
  has_lost_first = leading_apostrophes(plain) != leading_apostrophes(text)
  if has_lost_first and not gets_an_apostrophe(column, plain) { "'{plain}" } else { plain }
}

// Whether a download puts a ' before that cell. The library only says so by writing it.
fn gets_an_apostrophe(column: Column, text: Str) -> Bool {
  var out = csv.Writer.for_people(',', [format_of(column)])
  out.write_cell(text)
  written = out.take_text()
  leading_apostrophes(written.strip_prefix("\"") else written) > leading_apostrophes(text)
}

fn leading_apostrophes(text: Str) -> Int {
  text.bytes.find_where(byte => byte != '\'') else text.size
}

// Two cells of a column say the same just if they have the same mark. It's short, and leaves out
// what a spreadsheet or a paste may change by itself.
pub fn mark(column: Column, text: Str) -> Text {
  match column {
    // A character that reorders a name is invisible, but has to be noticed so that it's refused.
    :name => digest("{naming.why_unreadable(text) is none} {naming.rename_key(text)}", 6)
    :reason => if text.is_blank() { "" } else { digest(as_typed(text), 6) }
    :kind | :retire | :ref => text.trim().lower_ascii()
    :damage | :health | :armor => if text.trim().parse_digits(10) is some(number) {
      "{number}"
    } else {
      text.trim()
    }
  }
}

// A cell's text with no spaces around it, and with line breaks as a form sends them.
pub fn as_typed(text: Str) -> Text { text.trim().replace("\r\n", "\n").replace("\r", "\n") }

// Hex digits for that many bytes of a hash.
pub fn digest(text: Str, bytes: u8) -> Text { codec.hex(sha256.sha256(text)[..bytes]) }

// A ref holds all that an import needs, so a download saves nothing, and a sheet never expires.
// `marks` has one for each of `parts`.
pub data Ref { id: Text, marks: List<Text> }

pub fn Ref.new(id: Str, plan: Plan) -> Ref {
  Ref { id, marks: parts.map(column => mark(column, cell(plan, column))) }
}

// Whether that's what the column said at the download.
pub fn Ref.had(self, column: Column, text: Str) -> Bool {
  @marks.get(Int(column)) == mark(column, text)
}

// It starts with a word, so that no spreadsheet takes it for a number. The last part shows damage,
// and isn't a signature: whoever may import can make any edit anyway.
pub fn Ref.text(self) -> Text {
  body = "{@marks.join("_")}_{@id}"
  "{body}_{digest(body, 4)}"
}

// Returns none if it's damaged.
pub fn Ref.read(text: Str) -> Ref? {
  (body, some(check)) = text.trim().cut_last('_') else return none
  if check != digest(body, 4) { return none }
  pieces = body.split('_').list().map(piece => Text(piece))
  if pieces.size != parts.size + 1 { return none }
  Ref { id: pieces[parts.size], marks: pieces[..parts.size] }
}
