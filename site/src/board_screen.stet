// Who on the board has brought in names, and how their asking is going.
import avatar { Avatar }
import extra/data_table
import ../../share/money { dollars }
import ../../src/board
import ../../src/campaigns
import ./frame { CampaignLayout }
import ../../src/account

view BoardScreen(campaign_id: Text) at "/campaigns/{campaign_id}/board" in CampaignLayout {
  live me = await Server.account.me()
  live campaign = await Server.campaigns.overview(campaign_id)
  live shares = await Server.board.shares(campaign_id)
  live columns = [
    data_table.column("name", "Board member"),
    data_table.column("added", "Names added"),
    data_table.column("to_ask", "To ask"),
    data_table.column("asked", "Asked"),
    data_table.column("declined", "Declined"),
    data_table.column("pledges", "Pledged"),
    data_table.column("raised", "Raised"),
  ]
  live table =
    data_table.table(@shares, share => share.id, @columns, default_sort: "-raised", is_paged: false)

  <title>"Board"</title>
  <header>
    <hgroup><h1>"Board"</h1> <p>"Who is doing what for {@campaign.name}."</p></hgroup>
    if @me.is_chair { <a class="button" href="/people">"Invite someone"</a> }
  </header>
  <data_table.Table table={@table} label="Board members">
    view cell(share, field) {
      match field {
        "name" if share.id == "" => <span class="muted">{share.name}</span>
        "name" => <span class="row">
          <Avatar name={share.name}/> <a
            class="member"
            href="/campaigns/{campaign_id}/prospects?filter={asked_by(share.name)}"
          >
            {share.name}
          </a>
        </span>
        "raised" => <strong>{dollars(share.raised)}</strong>
        else => "{@table.cell_text(share, field)}"
      }
    }
  </data_table.Table>
}

fn asked_by(name: Str) -> Text { data_table.Query {}.with_filter("asker", name, true).filter }
