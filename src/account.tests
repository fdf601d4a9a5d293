// Scenes get their users from `joined` and `join_by_form`.
import test_tabs { BrowserTab, open_tab }
import server/scenarios {
  Checkpoint, TestClient, anonymous, as_user, becomes_true, last_as_reply, start,
}
import server/saved_state
import ./helpers { gather }
import ./main { play }

// `Server.FILE.NAME(…)` makes the call that the page would. A client's `send` sends it and returns
// the result, or fails as it would on the page. `post_call` returns the whole reply.
pub fn joined(name: Str, pass: Str = "", shown_as: Text? = none) -> TestClient {
  joining = Server.account.join(shown_as else name, "{name}@example.com", "a-password", pass)
  as_user(name).with_login(anonymous().post_call(joining))
}

// Returns the code in the newest mail to them, which starts with a link that ends in it.
pub fn mailed_code(name: Str, since: Checkpoint) -> Text {
  to_them: Text = "MAIL {name.lower_ascii()}@example.com"
  expect becomes_true(20s, () => not since.outgoing_calls(to_them).is_empty())
  line = copy last_as_reply(since.outgoing_calls(to_them)).body.lines()[0]
  Text(line.cut('#').1 else line)
}

pub fn join_by_form(tab: BrowserTab, name: Str) {
  tab.click("Create an account")
  tab.type("Email", "{name}@example.com")
  tab.type("Name", name)
  tab.type("Password", "a-password")
  tab.click("Create my account")
}

pub fn sign_in_by_form(tab: BrowserTab, name: Str, password: Str) {
  tab.type("Email", "{name}@example.com")
  tab.type("Password", password)
  tab.click("Sign in")
}

test "signing in takes the right password, which its owner can change" with scenarios, test_tabs {
  play(() => {
    (_, tab) = (joined("ann"), open_tab("/"))
    sign_in_by_form(tab, "ann", "a-wrong-one")
    expect tab.is_visible("Those details don't match an account.")
    sign_in_by_form(tab, "ann", "a-password")
    tab.visit("/account")
    tab.type("Current password", "a-password")
    tab.type("New password", "another-password")
    tab.click("Change password")
    expect tab.is_visible("Your password has been changed.")
  })
}

test "a visitor joins with no mail, but not under an address that's taken"
    with scenarios, test_tabs {
  play(() => {
    (first, second) = (open_tab("/"), open_tab("/", browser: "phone"))
    join_by_form(first, "ann")
    expect first.is_visible("Sign out")
    join_by_form(second, "ann")
    expect second.is_visible("Create my account") and not second.is_visible("Sign out")
  })
}

test "a visitor can read the rules, and is told when they've been invited"
    with scenarios, test_tabs {
  play(() => {
    tab = open_tab("/")
    expect tab.is_visible("How to play") and not tab.screen().contains("invited")
    expect tab.screen().contains("begin with a listed word")
      and tab.screen().contains("matter of honor")
    tab.visit("/join/K7QM-2X9D")
    expect tab.screen().contains("You've been invited to a game.")
  })
}

test "a new name shows in the games that someone is already in" with scenarios, test_tabs {
  play(() => {
    party = gather(["Ann", "Bo"])
    tab = party.client("Bo").open_tab("/account")
    tab.type("The name that other players see", "B".repeat(25))
    tab.click("Change name")
    expect tab.is_visible("Enter a name of up to 24 characters.")
    tab.type("The name that other players see", "Bobby")
    tab.click("Change name")
    expect party.seen_by(party.host()).seats.map(seat => seat.name) == ["Ann", "Bobby"]
  })
}

test "with a door phrase set, a stranger makes no account, and can't tell who has one"
    with scenarios {
  play(() => {
    _ = joined("ann")
    start(["DOOR_PHRASE=purple walrus at noon"])
    joining = Server.account.join("Mal", each("mal@example.com", "ann@example.com"), "a-password")
    expect anonymous().send(joining) fails e
      and e.message
        == "To create an account, you need the door phrase or an invitation to an open game."
  })
}

// ## Names that can't be seen

const needs_visible = "A name needs at least one letter, digit or emoji."

test "an invisible name is refused, for a new account and as a change of name"
    with scenarios, test_tabs {
  play(() => {
    name = each("\u{3164}", "\u{2800}")
    joining = Server.account.join(UserName(name), "mal@example.com", "a-password")
    expect anonymous().send(joining) fails e and e.message == needs_visible

    ann = joined("Ann")
    tab = ann.open_tab("/account")
    tab.type("The name that other players see", name)
    tab.click("Change name")
    expect tab.is_visible(needs_visible) and ann.send(Server.account.my_name()) == "Ann"
  })
}

test "a saved name comes back without its direction controls, and can still be changed" {
  (saved, shown) = each(("\u{202e}oB", "oB"), ("\u{202e} \u{200f}", "?"))
  var db = State {}, tx = saved_state.fake_tx("bo", Moment.epoch())
  db.names.put("bo", UserName(saved))
  expect my_name(backend.fake_user("bo"), db) == shown
  expect rename(edit db, edit tx, Edit.of(UserName(shown), "\u{202e}yC")) == "yC"
}

test "an emoji will do for a name, and so will a letter of any script" with scenarios, test_tabs {
  play(() => {
    (first, second) = each(("🦊", "李"), ("李", "🦊"))
    ann = joined("ann", shown_as: first)
    tab = ann.open_tab("/account")
    tab.type("The name that other players see", second)
    tab.click("Change name")
    expect ann.send(Server.account.my_name()) == second
  })
}
