// What a sheet would do to a draft. Nothing is paged or folded, since all of it is confirmed.
import ../../share/plans { Plan }
import ../../share/sheet { Column, Effect, Problem }
import ../../src/imports { Review }

table Deed | title: Str | tone: Literal {
  added    | "Added"    | "hue-1"
  changed  | "Changed"  | "primary"
  retired  | "Retired"  | "muted"
}

// The effect has to be a change.
fn deed_of(effect: Effect) -> Deed {
  before = effect.before else return :added
  if effect.after.is_retired and not before.is_retired { :retired } else { :changed }
}

pub fn has_changes(review: Review) -> Bool { review.effects.any((_, effect) => effect.is_change()) }

fn name_of(effect: Effect) -> Text { effect.before?.entry.name else effect.after.entry.name }

// A cell as the review shows it, with commas in a number. Returns none if it's empty, and for the
// kind, which is beside the name.
fn shown_cell(plan: Plan, column: Column) -> Text? {
  if column.stat() is some(stat) { return plan.entry.number(stat)?.with_commas() }
  text = sheet.cell(plan, column)
  if text.is_empty() or column is :kind { none } else { text }
}

fn changed_columns(effect: Effect) -> List<Column> {
  Column.all.filter(column => match effect.before {
    some(before) => shown_cell(before, column) != shown_cell(effect.after, column)
    none => column is not :name | :retire and shown_cell(effect.after, column) is not none
  })
}

// As in "Row 3, damage: ".
fn place_of(problem: Problem) -> Text {
  row = problem.row else return ""
  if problem.column is some(column) { "Row {row}, {column.name}: " } else { "Row {row}: " }
}

pub view ImportReview(review: Review) {
  live changes = review.effects.values().filter(effect => effect.is_change())
  live keeping = review.effects.values().filter(effect => not effect.kept.is_empty())
  live clashes = @changes.sum(effect => effect.clashes.size)

  <div class="stack review">
    if not review.problems.is_empty() {
      <Problems problems={review.problems} more={review.more_problems}/>
    } else if @changes.is_empty() {
      <p class="alert">"This sheet changes nothing, so there's nothing to import."</p>
    }
    if not @changes.is_empty() {
      <dl class="stats">
        for deed in Deed.all {
          <div>
            <dt>{deed.title}</dt>
            <dd>{@changes.count(effect => deed_of(effect) == deed).with_commas()}</dd>
          </div>
        }
      </dl>
    }
    if @clashes > 0 {
      <p class="alert warning">
        "This overwrites {@clashes.with_noun("change", "changes")} made in the app since the download."
      </p>
    }
    if not review.ignored.is_empty() {
      <p class="ignored">"Ignored columns: {review.ignored.join(", ")}"</p>
    }
    if not @changes.is_empty() {
      <h3>"Changes"</h3>
      <ul class="changes">
        for effect in @changes key effect.row { <Changes effect={effect}/> }
      </ul>
    }
    if not @keeping.is_empty() {
      <h3>"Kept as the draft has them"</h3>
      <p class="muted">"These cells are untouched in the sheet, and differ from the draft."</p>
      <ul class="kept">
        for effect in @keeping key effect.row {
          for column in effect.kept {
            <li>
              "{name_of(effect)}, {column.name}: "
              <b>{shown_cell(effect.after, column) else "(none)"}</b>
            </li>
          }
        }
      </ul>
    }
  </div>
}

view Problems(problems: [Problem], more: Int) {
  <p class="alert danger">
    "This sheet has {(problems.size + more).with_noun("problem", "problems")}, so nothing can be imported."
  </p>
  <ul class="problems">
    for i, problem in problems key i { <li><b>{place_of(problem)}</b> {problem.message}</li> }
    if more > 0 { <li>"And {more.with_commas()} more."</li> }
  </ul>
}

view Changes(effect: Effect) {
  deed = deed_of(effect)

  <li>
    <div class="row">
      <h4>{name_of(effect)}</h4>
      <span class="badge {deed.tone}">{deed.title}</span>
      <small class="muted end">"{effect.after.entry.kind().title}, row {effect.row}"</small>
    </div>
    for column in changed_columns(effect) {
      <p>
        <span class="muted">
          "{column.title} "
          if effect.before is some(before) { "{shown_cell(before, column) else "(none)"} → " }
        </span>
        <b>{shown_cell(effect.after, column) else "(none)"}</b>
      </p>
      if effect.clashes.has(column) {
        <p class="warning">
          "This has also changed in the app since the download. Importing takes the sheet's value."
        </p>
      }
    }
  </li>
}
