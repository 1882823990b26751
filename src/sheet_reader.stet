// Reads a sheet's text, as CSV or as a paste.
import ../share/sheet { Problem }
import ./sheet_csv { Dialect, Sheet }
import ./sheet_paste

const dialects = [Dialect { separator: ',' }, Dialect { separator: ';' }, sheet_paste.dialect]

pub fn read(text: Str) -> Sheet {
  if text.size > sheet.most_bytes {
    return Sheet { problems: [Problem { message: sheet.too_large }] }
  }

  unmarked = text.strip_prefix("\u{feff}") else text
  dialect = dialect_of(unmarked)
  if dialect == sheet_paste.dialect {
    sheet_paste.read(unmarked)
  } else {
    sheet_csv.read(unmarked, dialect, (_, _) => none)
  }
}

// The one that gives the header the most known columns.
fn dialect_of(text: Str) -> Dialect {
  dialects.max_by(it => sheet_csv.columns_in(text, it).count(column => column is not none))
    else panic("there are three")
}
