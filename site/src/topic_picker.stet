// A field for finding another topic by its title.
import calls
import extra/data_table { Query }
import widgets/combobox
import ../../share/ids { TopicId }
import ../../src/topic_list { ListedTopic }

// `chosen` is none until one has been picked, and again once the text has been changed.
pub view TopicPicker(label: Str, except: TopicId, edit chosen: TopicId?) {
  var typed = ""

  // Only one page is offered. With the shortest titles first, typing all of one brings it up.
  live sort = if @typed.is_blank() { "" } else { "-brevity" }
  live found = Server.topic_list.list(Query { search: @typed, sort: @sort })
  live shown = calls.keep_previous(@found)
  live options = (@shown.value?.rows else []).filter(topic => topic.id != except)
  live list = combobox.choices(@options, mode: :auto_highlight, on.pick: choose(value))

  fn choose(topic: ListedTopic) { (@typed, @chosen) = (topic.title, topic.id) }

  // The earlier matches are listed until the new ones come, and Enter mustn't choose one of those.
  // A Combobox can't be kept from a key, so this is its list under a field of our own.
  <label>
    {label}
    <input
      type="text"
      role="combobox"
      placeholder="Type part of its title"
      autofocus
      autocomplete="off"
      aria-autocomplete="list"
      aria-controls={@list.id}
      aria-expanded={@list.is_showing}
      aria-activedescendant={@list.active_id}
      value={@typed}
      on.input={
        (@typed, @chosen) = (value, none)
        @list.start_over()
      }
      on.keydown={if not (event.key == "Enter" and @shown.is_stale) { _ = @list.press(event) }}
      on.click={@list.open()}
      on.blur={@list.close()}
    />
    <combobox.Listbox list={@list} no_options={if @typed.is_empty() { "" } else { "No matches" }}>
      view row(topic) {
        <span>{topic.title}</span>
        <small class="muted">" ({topic.progress.post_count.with_noun("post", "posts")})"</small>
      }
    </combobox.Listbox>
  </label>
}
