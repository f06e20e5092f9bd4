// The first screen, which lists the topics.
import avatar { Avatar }
import icons { Icon }
import extra/data_table { Query }
import widgets/relative_time { RelativeTime }
import widgets/tabs
import ../../src/topic_list { ListedTopic }
import ./layout { Shell }
import ./read_map { ReadMap }

type Showing = all_topics | unread

view TopicListScreen(
  edit show: Showing = :all_topics,
  edit search: Text = "",
  edit sort: Text = "",
  edit page: Int = 1,
  edit page_size: Int = 25,
) at "/" in Shell {
  live found = await Server.topic_list.list(
    Query { search: @search, sort: @sort, page: @page, page_size: @page_size },
    only_unread: @show is :unread,
    by_merged_titles: true,
  )
  live unread_total = await Server.topic_list.unread_total()
  live query = Query { search: @search, sort: @sort, page: @page, page_size: @page_size }
  live columns = [
    data_table.column("title", "Topic", cell_class: "wrap"),
    data_table.column("reading", "Your reading", sortable: false),
    data_table.column("post_count", "Posts", numeric: true, cell_class: "wide-only"),
    data_table.column("latest_time", "Latest post"),
  ]
  live table = data_table.table(
    @found.rows,
    topic => "{topic.id}",
    @columns,
    @query,
    default_sort: "-latest_time",
    server_total: @found.total,
    is_loading: @found.query != @query,
    on.query: (@search, _, @sort, @page, @page_size) = value.parts(),
  )

  <title>"Topics · Skein"</title>
  <main class="flow">
    <header>
      <h1>"Topics"</h1>
      <a class="button primary" href="/new"><Icon name={icons.plus}/>"New topic"</a>
    </header>
    <div class="row toolbar">
      <tabs.Tabs
        id="showing"
        aria-label="Which topics"
        items={Showing.all}
        selected={@show}
        on.select={(@show, @page) = (value, 1)}
      >
        view label(tab) {
          match tab {
            :all_topics => "All"
            :unread => "Unread ({@unread_total.with_commas()})"
          }
        }
      </tabs.Tabs>
      <data_table.Search table={@table} label="Find a topic"/>
    </div>
    <tabs.Panel id="showing" class="stack">
      <data_table.Table table={@table} label="Topics" empty={if_empty(@show)}>
        view cell(topic, field) {
          match field {
            "title" => <TitleCell topic={topic}/>
            "reading" => <ReadingCell topic={topic}/>
            "post_count" => <span class="post-count">
              "{topic.progress.post_count.with_commas()}"
            </span>
            else => <LatestCell topic={topic}/>
          }
        }
      </data_table.Table>
      if @found.total > 0 { <data_table.Footer table={@table}/> }
    </tabs.Panel>
  </main>
}

table if_empty(show: Showing) -> Str {
  :all_topics => "There are no topics yet. Start the first one!"
  :unread     => "You're all caught up."
}

view ReadingCell(topic: ListedTopic) {
  live unread = "{topic.progress.unread_count.with_commas()} unread"

  <div class="reading">
    if topic.progress.first_unread is some(post) {
      <a
        class="badge primary unread-count"
        href="/p/{post}"
        aria-label="{@unread} in {topic.title}"
        data-tip="Jump to your first unread post"
      >
        {@unread}<Icon name={icons.arrow_right}/>
      </a>
    } else {
      <small class="muted unread-count">"All read"</small>
    }
    <ReadMap progress={topic.progress}/>
  </div>
}

view TitleCell(topic: ListedTopic) {
  <div class="two-lines">
    <a class="topic-title" href="/t/{topic.id}">{topic.title}</a>
    if topic.includes is some(title) { <small class="includes">"Includes “{title}”"</small> }
    <small class="muted starter">"Started by {topic.starter}"</small>
  </div>
}

view LatestCell(topic: ListedTopic) {
  <a class="latest" href="/p/{topic.latest_post}">
    <Avatar name={topic.latest_author} class="wide-only"/>
    <div class="two-lines">
      <span class="latest-author">{topic.latest_author}</span>
      <small class="muted"><RelativeTime at={topic.latest_time} is_past={true}/></small>
    </div>
  </a>
}
