// Scenes run the real main on a simulated network, disk and clock.
import test_tabs { BrowserTab, css, open_tab }
import server/scenarios
import ./account { join_by_form, joined, sign_in_by_form }  // `joined` is for stet eval.
import ./helpers { linked_post }

// Starts the server and runs a scene.
pub fn play(scene: fn()) { play_with_files([], scene) }

// The server starts on one of the boards in journals.tests.
pub fn play_on(journal: [u8], scene: fn()) { play_with_files([("data/state.1", journal)], scene) }

fn play_with_files(files: [(Str, [u8])], scene: fn()) {
  settings: [Str] = [
    "ADMIN_EMAIL=admin@example.com",
    "ADMIN_PASSWORD=a-password",
    "SMTP={scenarios.mail_relay_address("smtp")}",
    "MAIL_FROM=app@example.com",
    "SITE_URL=https://app.example",
  ]

  scenarios.run(main, settings: settings, files: files, scene)
}

fn list_shown(tab: BrowserTab) -> List<Text> {
  scenarios.wait(3s)
  tab.texts(css(".topic-title, .unread-count"))
}

test "the example in README.md runs as shown" with scenarios, test_tabs {
  play(() => {
    admin = open_tab("/")
    sign_in_by_form(admin, "admin", "a-password")
    admin.click("New topic")
    admin.type("Title", "Beans")
    admin.type("First post", "Sow in May.")
    admin.click("Start topic")
    for body in ["Slugs ate mine.", "Pinch out the tips.", "Try a beer trap.", "Pick them young."] {
      admin.type("Your reply", body)
      admin.click("Post reply")
    }

    bo = open_tab("/", browser: "private")
    join_by_form(bo, "bo")
    expect list_shown(bo) == ["Beans", "5 unread"]
    bo.click("Beans")
    for number in [1, 4] { bo.click("Mark #{number} read") }
    expect bo.is_visible("3 unread of 5")
    bo.click("Topics")

    for number in [2, 4] { admin.click("Select #{number}") }
    admin.click("Split…")
    admin.type("New topic's title", "Slugs")
    admin.click("Split off 2 posts")
    expect list_shown(bo) == ["Beans", "2 unread", "Slugs", "1 unread"]

    admin.click("Merge…")
    admin.type("Merge into", "Beans")
    admin.click(css("[role=option]"))
    admin.click("Merge topics")
    expect list_shown(bo) == ["Beans", "3 unread"]
    bo.click("3 unread in Beans")
    expect linked_post(bo) == "#2 Slugs ate mine."
  })
}
