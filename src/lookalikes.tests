// Names that can't be seen. people.tests and logins.tests have those that look like another.
import test_tabs { BrowserTab, css }
import server/scenarios
import ./account { signed_in }
import ./helpers { add_helper }
import ./logins { add_login }
import ./main { play }

// Whether this field or its group is marked as refused, with a blank name's reason under it.
pub fn is_refused_as_blank(tab: BrowserTab, field: Str) -> Bool {
  marked = ":is(div:has(> label > [aria-invalid=true]), fieldset[aria-invalid=true])"
  tab.texts(css("{marked} label")) == [field]
    and tab.texts(css("{marked} .field-error")) == ["Enter a name of up to 100 characters."]
}

// Each is an address, the button that opens the form if one does, its name field and its last
// button.
fn name_forms(login_id: Str) -> List<(Text, Text?, Text, Text)> {
  [
    ("/logins", "Add a login", "Name", "Add"),
    ("/logins/{login_id}", "Edit", "Name", "Save"),
    ("/helpers", "Add a helper", "Name", "Add"),
    ("/helpers", "Edit Hal", "Name", "Save"),
    ("/team", none, "Their name", "Invite"),
    ("/account", none, "Name", "Save name"),
  ]
}

fn saved_rows() -> List<Text> {
  ["logins", "history", "helpers", "names", "invited"].flat_map(
    table => scenarios.stored_rows(table).map(row => row.value)
  )
}

test "a name that can't be seen is refused at its field, as a blank one is"
    with scenarios, test_tabs {
  play(() => {
    admin = signed_in("admin")
    _ = add_helper(admin, "Hal", none)
    (address, opener, field, button) = name_forms(add_login(admin, "Instagram"))[each(0..6)]
    (tab, before) = (admin.open_tab(address), saved_rows())
    if opener is some(label) { tab.click(label) }
    if address == "/team" { tab.type("Their email", "cy@example.com") }
    for name in [
      " ",
      "\u{ad}",
      "\u{34f}",
      "\u{3164}",
      "\u{fe0f}",
      "\u{2800}",
      " \u{ad}\u{2800} \u{3164}",
    ] {
      tab.type(field, name)
      tab.click(button)
      expect is_refused_as_blank(tab, field) and saved_rows() == before
    }

    tab.type(field, "Insta\u{ad}gram Kids")
    tab.click(button)
    expect saved_rows().any(row => row.contains("Insta\u{ad}gram Kids"))
  })
}

const blanks = " \t\n\u{b}\u{a0}\u{3000}\u{ad}\u{34f}\u{115f}\u{180e}\u{200b}\u{200e}\u{2060}\u{2800}\u{3164}\u{fe0f}\u{feff}\u{ffa0}\u{e0020}"

test "no mix of blanks can be seen, until anything else is put among them" (
  before: List<u8>,
  after: List<u8>,
) {
  chars = blanks.chars.list()
  [start, end] = [before, after].map(
    picks => picks.map(pick => Text("{chars[pick % chars.size]}")).join("")
  ) else panic("two")
  expect not can_be_seen(start + end)
  expect can_be_seen(start + each("a", ".", "李", "\u{2801}", "🎉") + end)
}
