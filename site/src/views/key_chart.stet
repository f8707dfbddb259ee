// The key chart, which is also what the page prints.
import fields
import extra/data_table
import ../rules/chart { Cell }
import ../rules/letters { character_names }
import ../rules/typing { text_of }
import ../state/setup
import ./board { Board, ColorKey }
import ./strokes { Strokes }

pub view KeyChart() {
  <article class="chart">
    <hgroup>
      <h2>"{setup.chosen.language.label} letters on your keyboard"</h2>
      <p>"{setup.keyboard.label} · {setup.method.label}. {setup.method.summary}"</p>
    </hgroup>
    <div class="chart-board"><Board/><ColorKey/></div>
    <div class="chart-tables">
      <section><h3>"Letters"</h3><LetterTable/></section>
      <section><h3>"What has changed"</h3><DisplacedTable/></section>
    </div>
    <p class="footnote">
      "Everything else is typed as it always was. Keys are named for what's printed on yours."
    </p>
    if not setup.sample.is_empty() { <Exercise/> }
  </article>
}

// A table that isn't paged draws only the rows in view, but paper needs them all.
const one_page = data_table.Query { page_size: 500 }

// A row of one of the chart's tables, by its position.
data Row { index: Int }
Row is fields.Fields

view LetterTable() {
  live letters = setup.current.chart.letters
  live rows = List.filled_by(@letters.size, index => Row { index })
  live columns = [plain_column("small", "Small"), plain_column("capital", "Capital")]
  live table = data_table.table(@rows, row => "{row.index}", @columns, query: one_page)

  <data_table.Table
    table={@table}
    label="Letters"
    empty="No letters are chosen."
    cards={false}
    class="letter-table"
  >
    view cell(row, field) {
      letter = @letters.get(row.index) else return
      if field == "small" {
        <Way cell={letter.small}/>
      } else if letter.capital is some(capital) {
        <Way cell={capital}/>
      }
    }
  </data_table.Table>
}

view Way(cell: Cell) {
  <b class="glyph">"{cell.character}"</b>
  " "
  if cell.way is some(way) {
    <Strokes sequence={way}/>
  } else {
    <span class="harm">"has no key"</span>
  }
}

view DisplacedTable() {
  live displaced = setup.current.chart.displaced
  live rows = List.filled_by(@displaced.size, index => Row { index })
  live columns = [plain_column("before", "Used to be"), plain_column("after", "Is now")]
  live table = data_table.table(@rows, row => "{row.index}", @columns, query: one_page)

  <data_table.Table
    table={@table}
    label="Changes"
    empty="Nothing has moved."
    cards={false}
    class="displaced-table"
  >
    view cell(row, field) {
      change = @displaced.get(row.index) else return
      if field == "before" {
        <b class="glyph">"{change.character}"</b>
        " "
        <Strokes sequence={change.before}/>
      } else {
        <Strokes sequence={change.after}/>
      }
    }
  </data_table.Table>
}

fn plain_column(field: Str, label: Str) -> data_table.Column {
  data_table.column(field, label, sortable: false, searchable: false, has_data: false)
}

view Exercise() {
  <section class="exercise">
    <h3>"Try it"</h3>
    <p class="exercise-text">{text_of(setup.sample)}</p>
    if setup.missing.is_empty() {
      <p class="verdict all-clear">"Following this chart types the text exactly."</p>
    } else {
      <p class="verdict harm">
        "Following this chart types all but these, which are missing: "
        {character_names(setup.missing)}
      </p>
    }
  </section>
}
