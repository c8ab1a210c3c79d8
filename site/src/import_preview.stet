// What an import would do: the totals, and then the lists behind them.
import fields
import time { Date }
import extra/data_table
import ../../share/fleet { Order, VisitDetails }
import ../../share/words
import ../../src/imports { Preview }
import ../../src/matching { Change }
import ../../src/schedule { Remark }
import ../../src/state { Visit }
import ./plan_parts { finish_text }

table Kind | title: Str | tone: Literal {
  book     | "Book"     | "success"
  change   | "Change"   | "primary"
  remove   | "Remove"   | "danger"
}

fn kind_of(change: Change) -> Kind {
  if change.was is none { :book } else if change.now is none { :remove } else { :change }
}

fn lacks_minutes(change: Change) -> Bool {
  change.was is none and change.now?.details.spare_minutes == 0
}

pub view PreviewDetails(preview: Preview) {
  if preview.changes.is_empty() { <p class="alert success">"There's nothing to save."</p> }
  <Totals preview={preview}/>
  if not preview.ignored_columns.is_empty() {
    count = preview.ignored_columns.size.with_noun("column is", "columns are")
    headings = preview.ignored_columns.map(it => "“{it}”").join(", ")
    <p class="alert" id="ignored">"{count} ignored: {headings}."</p>
  }
  if not preview.dated_in_past.is_empty() { <DatedInPast preview={preview}/> }
  <EffectOnPlan preview={preview}/>
  if not preview.changes.is_empty() {
    <section id="changes"><h2>"Changes"</h2><Changes preview={preview}/></section>
  }
  if not preview.skipped.is_empty() {
    <section id="skipped">
      <h2>"Skipped rows"</h2>
      <Remarks remarks={preview.skipped} label="Skipped rows"/>
    </section>
  }
  if not preview.unordered.is_empty() {
    <section id="unordered">
      <h2>"Visits that stay with no order"</h2>
      <p class="muted">
        "These may be duplicates of visits in the schedule. An import never removes them."
      </p>
      <Visits visits={preview.unordered} preview={preview} label="Visits with no order"/>
    </section>
  }
}

view Totals(preview: Preview) {
  without_minutes = preview.changes.count(lacks_minutes)

  <dl class="stats" id="totals">
    for kind in Kind.all {
      <div>
        <dt>"Visits to {kind.name}"</dt>
        <dd>{preview.changes.count(it => kind_of(it) == kind).with_commas()}</dd>
        if kind is :book and without_minutes > 0 {
          <dd class="warning">"{without_minutes.with_commas()} with no minutes"</dd>
        }
      </div>
    }
    <div><dt>"Rows unchanged"</dt><dd>{preview.unchanged.with_commas()}</dd></div>
    <div><dt>"Rows skipped"</dt><dd>{preview.skipped.size.with_commas()}</dd></div>
    <div><dt>"Left with no order"</dt><dd>{preview.unordered.size.with_commas()}</dd></div>
  </dl>
}

view DatedInPast(preview: Preview) {
  visits = preview.dated_in_past

  <div class="stack" id="dated-in-past">
    <p class="alert warning">
      "{visits.size.with_noun("coming visit stays", "coming visits stay")} in the plan, although "
      "the schedule only dates the order in the past. If the work has been done, remove the visit."
    </p>
    <Visits visits={visits} preview={preview} label="Visits whose order is dated in the past"/>
  </div>
}

view EffectOnPlan(preview: Preview) {
  (impact, today) = (preview.impact, preview.today)

  <ul class="list" id="impact">
    <Fact label="The fleet's finish">
      "{finish_text(impact.finish_before, today)} → {finish_text(impact.finish_after, today)}"
    </Fact>
    <Fact label="Would start to need a stop">{trucks_text(impact.starting)}</Fact>
    <Fact label="Would cease to need a stop">{trucks_text(impact.ceasing)}</Fact>
  </ul>
}

view Fact(label: Str, children: view()) {
  <li class="fact"><span class="muted">{label}</span><strong>children()</strong></li>
}

fn trucks_text(numbers: [Text]) -> Text {
  if numbers.is_empty() { return "No trucks" }
  "{numbers.size.with_noun("truck", "trucks")}: {numbers.join(", ")}"
}

// ## The tables, which keep the server's order

data ChangeRow {
  place: Int,
  truck: Text,
  kind: Kind,
  before: Text,
  after: Text,
  lacks_minutes: Bool,
}

ChangeRow is fields.Fields

view Changes(preview: Preview) {
  live rows = List.filled_by(preview.changes.size, place => {
    change = preview.changes[place]
    ChangeRow {
      place,
      truck: preview.numbers[change.truck_id],
      kind: kind_of(change),
      before: change.was.map(it => visit_text(it.order, it.details, preview.today)) else "—",
      after: change.now.map(it => visit_text(it.order, it.details, preview.today)) else "—",
      lacks_minutes: lacks_minutes(change),
    }
  })

  live kinds = Kind.all.map(it => data_table.FilterOption { value: it.name, label: it.title })
  live columns = [
    data_table.column("truck", "Truck", sortable: false),
    data_table.column("kind", "Action", sortable: false, options: @kinds),
    data_table.column("before", "Before", sortable: false, cell_class: "wrap"),
    data_table.column("after", "After", sortable: false, cell_class: "wrap"),
  ]
  live table = data_table.table(@rows, row => "{row.place}", @columns)

  <data_table.DataTable table={@table} label="Changes">
    view cell(row, field) {
      match field {
        "kind" => <span class="row badges">
          <span class="badge {row.kind.tone}">{row.kind.title}</span>
          if row.lacks_minutes { <span class="status warning">"No minutes"</span> }
        </span>
        else => "{@table.cell_text(row, field)}"
      }
    }
  </data_table.DataTable>
}

fn visit_text(order: Order?, details: VisitDetails, today: Date) -> Text {
  "{order else "No order"} · {details_text(details, today)}"
}

fn details_text(details: VisitDetails, today: Date) -> Text {
  short: Text = "{words.day(details.day, today)} · {details.spare_minutes} min"
  if details.work.is_empty() { short } else { "{short} · {details.work}" }
}

view Visits(visits: [Visit], preview: Preview, label: Str) {
  live pairs = visits.map(visit => {
    details = details_text(visit.details, preview.today)
    Pair {
      first: preview.numbers[visit.truck_id],
      second: if visit.order is some(order) { "{order} · {details}" } else { details },
    }
  })

  <Pairs pairs={@pairs} label={label} first="Truck" second="Visit"/>
}

pub view Remarks(remarks: [Remark], label: Str) {
  live pairs = remarks.map(it => Pair { first: "{it.line}", second: it.reason })

  <Pairs pairs={@pairs} label={label} first="Line" second="Reason"/>
}

data Pair { first: Text, second: Text }

Pair is fields.Fields

// A table of two columns, whose headings are `first` and `second`.
view Pairs(pairs: List<Pair>, label: Str, first: Str, second: Str) {
  live columns = [
    data_table.column("first", first, sortable: false, width: 112),
    data_table.column("second", second, sortable: false, cell_class: "wrap"),
  ]
  live table = data_table.table(pairs, pair => "{pair.first} {pair.second}", @columns)

  <data_table.Table table={@table} label={label} cards={false}/>
  if pairs.size > data_table.Query {}.page_size { <data_table.Footer table={@table}/> }
}
