// A field for finding another topic by its title.
import calls
import extra/data_table { Query }
import widgets/combobox
import ../../share/ids { TopicId }
import ../../src/topic_list

// `chosen` is none until one has been picked, and again once the text has been changed.
pub view TopicPicker(label: Str, except: TopicId, edit chosen: TopicId?) {
  var typed = ""

  // Only one page is offered. With the shortest titles first, typing all of one brings it up.
  live sort = if @typed.is_blank() { "" } else { "-brevity" }
  live found = Server.topic_list.list(Query { search: @typed, sort: @sort })
  live shown = calls.keep_previous(@found)
  live options = (@shown.value?.rows else []).filter(topic => topic.id != except)

  <label>
    {label}
    <combobox.Combobox
      placeholder="Type part of its title"
      autofocus
      mode={:auto_highlight}
      text={@typed}
      options={@options}
      on.input={(@typed, @chosen) = (value, none)}
      on.pick={(@typed, @chosen) = (value.title, value.id)}
    >
      view row(topic) {
        <span>{topic.title}</span>
        <small class="muted">" ({topic.progress.post_count.with_noun("post", "posts")})"</small>
      }
    </combobox.Combobox>
  </label>
}
