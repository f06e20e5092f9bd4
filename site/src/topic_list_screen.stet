// The first screen, which lists the topics.
import avatar { Avatar }
import icons { Icon }
import extra/data_table { Query }
import widgets/relative_time { RelativeTime }
import ../../src/topic_list { ListedTopic }
import ./layout { Shell }

view TopicListScreen(
  edit search: Text = "",
  edit filter: Text = "",
  edit sort: Text = "",
  edit page: Int = 1,
  edit page_size: Int = 25,
) at "/" in Shell {
  live found = await Server.topic_list.list(Query {
    search: @search,
    filter: @filter,
    sort: @sort,
    page: @page,
    page_size: @page_size,
  })

  live query = Query {
    search: @search,
    filter: @filter,
    sort: @sort,
    page: @page,
    page_size: @page_size,
  }

  live columns = [
    data_table.column("title", "Topic", cell_class: "wrap"),
    data_table.column("post_count", "Posts", numeric: true),
    data_table.column("latest_time", "Latest post"),
  ]
  live table = data_table.table(
    @found.rows,
    topic => "{topic.id}",
    @columns,
    @query,
    default_sort: "-latest_time",
    server_total: @found.total,
    is_loading: @found.query != @query,
    on.query: (@search, @filter, @sort, @page, @page_size) = value.parts(),
  )

  <title>"Topics · Skein"</title>
  <main class="flow">
    <header>
      <h1>"Topics"</h1>
      <a class="button primary" href="/new"><Icon name={icons.plus}/>"New topic"</a>
    </header>
    <data_table.Search table={@table} label="Find a topic"/>
    <data_table.Table
      table={@table}
      label="Topics"
      empty="There are no topics yet. Start the first one!"
    >
      view cell(topic, field) {
        match field {
          "title" => <TitleCell topic={topic}/>
          "post_count" => "{topic.progress.post_count.with_commas()}"
          else => <LatestCell topic={topic}/>
        }
      }
    </data_table.Table>
    <data_table.Footer table={@table}/>
  </main>
}

view TitleCell(topic: ListedTopic) {
  <div class="two-lines">
    <a class="topic-title" href="/t/{topic.id}">{topic.title}</a>
    <small class="muted starter">"Started by {topic.starter}"</small>
  </div>
}

view LatestCell(topic: ListedTopic) {
  <a class="latest" href="/p/{topic.latest_post}">
    <Avatar name={topic.latest_author}/>
    <div class="two-lines">
      <span class="latest-author">{topic.latest_author}</span>
      <small class="muted"><RelativeTime at={topic.latest_time} is_past={true}/></small>
    </div>
  </a>
}
