// The budget, and what it has gone on.
import icons { Icon }
import extra/data_table
import ../rules/pieces { Kind }
import ../world/ledger
import ../world/report { Report, as_distance, in_crowns }
import ../world/world { grant_size }
import ./session

// These keep the columns still as their figures change. style.css lets them give way to fit.
const names_width = 140
const figures_width = 110

table plural(kind: Kind) -> Str {
  :road   => "Roads"
  :bridge => "Bridges"
  :tunnel => "Tunnels"
  :spiral => "Spirals"
}

pub view Budget(facts: Report) {
  <section class="budget" aria-label="Budget">
    <header>
      <h2>
        "{in_crowns(facts.budget - facts.spent)} "
        <small>"left of {facts.budget.with_commas()}"</small>
      </h2>
      <button class="small" on.click={session.send(:grant)}>
        <Icon name={icons.coins}/>"Grant {grant_size.with_commas()}"
      </button>
    </header>
    <div class="bar">
      for part in facts.outlays key part.kind {
        <span
          class="kind-{part.kind.name}"
          style.width="{F64(part.crowns) * 100.0 / F64(facts.budget)}%"
        ></span>
      }
    </div>
    <dl>
      for part in facts.outlays key part.kind {
        <div class="kind-{part.kind.name}">
          <dt>{plural(part.kind)}</dt>
          <dd>"{part.crowns.with_commas()} " <small>{as_distance(part.meters)}</small></dd>
        </div>
      }
    </dl>
  </section>
}

pub view Ledger(ours: Report, theirs: Report?) {
  live entries = ledger.entries(ours, theirs)
  live columns = [
    data_table.column("name", "Farm", sortable: false, width: names_width),
    data_table.column(
      "ours",
      if theirs is none { "Crowns" } else { "Your order" },
      sortable: false,
      width: figures_width,
      numeric: true,
    ),
    data_table.column(
      "theirs",
      "The other",
      sortable: false,
      hidden: theirs is none,
      width: figures_width,
      numeric: true,
    ),
  ]
  live book = data_table.table(@entries, entry => "{entry.number}", @columns, is_paged: false)

  <data_table.Table table={@book} label="Farms" empty="No farms yet." cards={false} class="ledger">
    view cell(entry, field) {
      if field == "name" { <span class="muted">"{entry.number}. "</span> }
      {@book.cell_text(entry, field)}
    }
  </data_table.Table>
}
