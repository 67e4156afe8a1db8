// Who did what in a campaign.
import avatar { Avatar }
import locale
import widgets/relative_time { RelativeTime }
import ../../src/history

pub view HistoryTab(campaign_id: Str) {
  var cursor = ""
  live loaded = Server.history.page(campaign_id, @cursor)

  page = @loaded else return

  <ul class="list history">
    for deed in page.deeds {
      <li>
        <Avatar name={deed.author}/>
        <div>
          <p>
            <b>{deed.author}</b>
            " {deed.text}"
            if deed.deadline is some(deadline) {
              ", with counts due by {locale.date_time(deadline)}"
            }
          </p>
          <small><RelativeTime at={deed.at} is_past={true}/></small>
        </div>
      </li>
    }
  </ul>
  <div class="row">
    if not @cursor.is_empty() { <button on.click={@cursor = ""}>"Newest"</button> }
    if page.older is some(older) { <button on.click={@cursor = older}>"Older"</button> }
  </div>
}
