// Every name on a campaign's list, to search, filter and sort.
import browser
import csv
import fields
import icons { Icon }
import locale
import extra/data_table { Column, FilterOption, Query }
import ../../share/gift_table { Level }
import ../../share/money { Amount, dollars }
import ../../share/no_asker { nobody }
import ../../share/stage { Status }
import ../../src/activity { Dated }
import ../../src/campaigns
import ../../src/prospects { Listed }
import ./dates { local_day }
import ./frame { CampaignLayout }
import ./paste_form { PasteDialog }
import ./prospect_forms { AddProspectDialog }
import ./prospect_parts { StatusBadge, TakeOnButton }

// A prospect, flattened into the values that the table goes by. `level` is a `level_key`.
data Row {
  id: Text,
  name: Text,
  connection: Text,
  level: Int,
  hoped: Int,
  pledged: Int?,
  status: Status,
  asker: Text,
  last_activity: Moment?,
}

Row is fields.Fields

fn Row.new(dated: Dated) -> Row {
  Listed { ask, details, level, asker, .. } = dated.prospect
  Row {
    id: ask.id,
    name: ask.name,
    connection: details.connection,
    level: level_key(level),
    hoped: ask.hoped,
    pledged: ask.stage.pledge(),
    status: ask.stage.status(),
    asker: asker else nobody,
    last_activity: dated.last_activity,
  }
}

// The table sorts and filters levels by a number. No level is 0, which comes under them all and
// isn't an Amount.
fn level_key(level: Amount?) -> Int { level else 0 }

fn Row.level_reached(self) -> Amount? { Amount.of(@level) }

fn level_label(level: Amount?) -> Text { level.map(it => dollars(it)) else "No level" }

fn columns_for(levels: [Level]) -> List<Column> {
  choices: List<Amount?> = levels.map(level => some(level.amount)) + [none]
  level_options =
    choices.map(it => FilterOption { value: "{level_key(it)}", label: level_label(it) })
  status_options = Status.all.map(it => FilterOption { value: it.name, label: it.label })
  [
    data_table.column("name", "Name", cell_class: "wrap", also_shows: ["connection"]),
    data_table.column("level", "Level", options: level_options),
    data_table.column("hoped", "Hoped for"),
    data_table.column("pledged", "Pledge"),
    data_table.column("status", "Status", options: status_options, cell_class: "card-top"),
    data_table.column("asker", "Asker", filter: true),
    data_table.column("last_activity", "Last activity", searchable: false),
  ]
}

view ProspectsScreen(
  campaign_id: Text,
  edit search: Text = "",
  edit filter: Text = "",
  edit sort: Text = "",
  edit page: Int = 1,
  edit page_size: Int = 25,
) at "/campaigns/{campaign_id}/prospects" in CampaignLayout {
  live campaign = await Server.campaigns.overview(campaign_id)
  live listed = await Server.activity.list(campaign_id)
  live by_id = Map.of(@listed, it => (it.prospect.ask.id, it.prospect))
  live rows = @listed.map(it => Row(it))
  live columns = columns_for(@campaign.pyramid.levels())
  live query = Query {
    search: @search,
    filter: @filter,
    sort: @sort,
    page: @page,
    page_size: @page_size,
  }

  live table = data_table.table(
    @rows,
    row => row.id,
    @columns,
    @query,
    default_sort: "-level,name",
    on.query: (@search, @filter, @sort, @page, @page_size) = value.parts(),
  )
  var is_adding = false
  var is_pasting = false

  <title>"Prospects"</title>
  <header>
    <hgroup><h1>"Prospects"</h1> <p>{@campaign.name}</p></hgroup>
    if not @campaign.is_closed {
      <button class="ghost" on.click={@is_pasting = true}>
        <Icon name={icons.list_plus}/> "Add many"
      </button>
      <button class="primary" on.click={@is_adding = true}>
        <Icon name={icons.plus}/> "Add a prospect"
      </button>
    }
  </header>
  <data_table.DataTable
    table={@table}
    label="All prospects"
    empty="There are no names yet. Who do you know?"
  >
    view buttons() {
      <button class="wide-only" on.click={download(@table.matching_rows())}>
        <Icon name={icons.download}/> "Download"
      </button>
    }

    view cell(row, field) {
      match field {
        "name" => <NameCell campaign_id={campaign_id} row={row}/>
        "level" => <span class="muted">{level_label(row.level_reached())}</span>
        "hoped" => "{dollars(row.hoped)}"
        "pledged" => if row.pledged is some(amount) { <strong>{dollars(amount)}</strong> }
        "status" => <StatusBadge status={row.status}/>
        "asker" => if @by_id.get(row.id) is some(prospect) and prospect.allowed.has(:take_on) {
          <TakeOnButton prospect={prospect} class="small"/>
        } else {
          "{row.asker}"
        }
        "last_activity" => if row.last_activity is some(at) { "{locale.date(local_day(at))}" }
        else => "{@table.cell_text(row, field)}"
      }
    }
  </data_table.DataTable>
  if @is_pasting {
    <PasteDialog campaign_id={campaign_id} on.close={@is_pasting = false}/>
  }
  if @is_adding {
    <AddProspectDialog campaign={@campaign} on.close={@is_adding = false}/>
  }
}

view NameCell(campaign_id: Str, row: Row) {
  <div class="titled">
    <a href="/campaigns/{campaign_id}/prospects/{row.id}">{row.name}</a>
    if not row.connection.is_blank() { <small>{row.connection}</small> }
  </div>
}

fn download(rows: [Row]) {
  var sheet = csv.Writer.for_people(',', [:words])
  sheet.write_row([
    "Name", "Hoped for", "How we know them", "Status", "Pledge", "Level", "Asker", "Last activity",
  ])
  for row in rows {
    pledge = row.pledged.map(amount => "{amount}") else ""
    level = row.level_reached().map(amount => "{amount}") else ""
    sheet.write_row([
      row.name,
      "{row.hoped}",
      row.connection,
      row.status.label,
      pledge,
      level,
      row.asker,
      row.last_activity.map(at => "{local_day(at)}") else "",
    ])
  }

  // Without the byte-order mark, Excel shows accented letters wrongly.
  Files.download(File(["\u{feff}{sheet.take_text()}"], "prospects.csv"))
}
