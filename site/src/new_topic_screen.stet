// The form that starts a topic.
import router
import ../../src/topics
import ./layout { Field, Shell }

view NewTopicScreen() at "/new" in Shell {
  <title>"New topic"</title>
  <main class="flow narrow">
    <h1>"New topic"</h1>
    <form
      class="writing"
      key={1}
      on.submit={
        topic = await Server.topics.start(form)
        router.push("/t/{topic}")
      }
    >
      <Field label="Title" name="title" required autofocus autocomplete="off"/>
      <div><label>"First post" <textarea name="body" rows="8" required></textarea></label></div>
      <footer>
        <button type="button" class="ghost" on.click={router.push("/")}>"Cancel"</button>
        <button class="primary">"Start topic"</button>
      </footer>
    </form>
  </main>
}
