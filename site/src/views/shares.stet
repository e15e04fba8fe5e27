// How the current sitting will be divided among the sites, if the proposals are followed.
import fields
import extra/data_table
import ../rules/camp { Site }
import ../rules/kitchen { Kitchen }
import ../rules/outlook { Cover }
import ../rules/sharing { people, provided }
import ../rules/words
import ../session
import ./bar { Bar }
import ./cell { Cell }

data Row { site: Text, people: Int, sent: Int, share: Int, short: Int, percent: Int }
pub Row is fields.Fields

const columns = [
  data_table.column("site", "Site"),
  data_table.column("people", "People", numeric: true),
  data_table.column("sent", "Sent", numeric: true),
  data_table.column("share", "Share", numeric: true, cell_class: "key-figure"),
  data_table.column("short", "Short", numeric: true),
  data_table.column("percent", "Covered", numeric: true),
]

pub view Shares(cover: Cover) {
  live table = data_table.table(
    rows_for(session.playthrough.sites, session.kitchen, cover),
    row => row.site,
    columns,
  )

  <section id="shares" class="panel" aria-label="Fair shares">
    <h2>"Fair shares for {cover.sitting.name}"</h2>
    <p class="muted summary">
      "With the proposed batches, there's food for {provided(cover.needs).with_commas()} of "
      "{words.people(people(cover.needs))}."
    </p>
    <data_table.Table table={@table} label="Shares by site" cards={false}>
      view cell(row, field) {
        if field == "percent" {
          <div class="covered" class.short={row.short > 0}>
            <Bar part={row.percent} whole={100}/>"{row.percent}%"
          </div>
        } else {
          <Cell row={row} field={field}/>
        }
      }
    </data_table.Table>
  </section>
}

fn rows_for(sites: [Site], kitchen: Kitchen, cover: Cover) -> List<Row> {
  List.filled_by(cover.needs.size, i => {
    (camp, need) = (kitchen.camps[i], cover.needs[i])
    Row {
      site: sites[i].name,
      people: need.headcount,
      sent: camp.need(cover.sitting, kitchen.holding).has,
      share: need.has,
      short: need.headcount - need.has,
      percent: if need.headcount == 0 { 100 } else { 100 * need.has / need.headcount },
    }
  })
}
