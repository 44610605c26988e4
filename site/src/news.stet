// A part of the history, with the newest first.
import widgets/relative_time { RelativeTime }
import ../../src/history { News }

pub view NewsList(title: Str, news: List<News>) {
  <section>
    <h2>{title}</h2>
    if news.is_empty() {
      <p class="empty">"Nothing has happened yet. Add the first name."</p>
    }
    <ul class="list news">
      for item in news {
        <li>
          <p>{item.text}</p> <small class="muted">
            <RelativeTime at={item.at} is_past={true}/>
          </small>
        </li>
      }
    </ul>
  </section>
}
