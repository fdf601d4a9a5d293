import tasks
import test_tabs { open_tab }
import server/scenarios { anonymous, checkpoint, start }
import ./account { join_by_form, joined, sign_in_by_form }
import ./endings
import ./helpers { gather }
import ./main { play }
import ./players

with scenarios

const phrase = "purple walrus at noon"
const refusal = "To create an account, you need the door phrase or an invitation to an open game."
const pass_field = "Door phrase or invitation code"

fn lock_the_door() { start(["DOOR_PHRASE={phrase}"]) }

fn sign_up(name: Str, pass: Str) {
  anonymous().send(Server.account.join("Newcomer", "{name}@example.com", "a-password", pass))
}

fn has_account(name: Str) -> Bool {
  anonymous().post_call(Server.account.sign_in("{name}@example.com", "a-password")).status() == 200
}

test "a wrong phrase is refused alike for any address, and the right one makes an account" {
  play(() => {
    _ = joined("ann")
    lock_the_door()
    guess = each("", "purple walrus", "{phrase}!", "AAAA-AAAA-AAAA")
    for name in ["mal", "ann"] { expect sign_up(name, guess) fails e and e.message == refusal }

    sign_up("bo", phrase)
    expect has_account("ann") and has_account("bo") and not has_account("mal")
  })
}

test "a phrase of under 16 characters stops the server from starting" {
  short = each("walrus", "a".repeat(15), "é".repeat(15))
  scenarios.run(main.main, autostart: false, settings: ["DOOR_PHRASE={short}"], () => {
    ended = scenarios.run_command("")
    expect ended.exit_code == 2
      and ended.stderr.contains("DOOR_PHRASE: needs at least 16 characters")
    expect not ended.stderr.contains(short)
  })
}

test "a phrase of 16 characters will do" {
  play(() => {
    start(["DOOR_PHRASE={"é".repeat(16)}"])
    expect sign_up("ann", "é".repeat(16)) succeeds
  })
}

test "a guest who opens an invitation's link types nothing extra" with test_tabs {
  play(() => {
    party = gather(["Ann", "Bo", "Cy"])
    lock_the_door()
    tab = open_tab("/join/{party.code}")
    tab.click("Create an account")
    expect not tab.is_visible(pass_field)
    tab.click("I already have an account")
    join_by_form(tab, "Di")
    tab.click("Join the game")
    expect party.seen_by(party.host()).seats.size == 4
  })
}

test "the code of a game that's finished, full or deleted, or a replaced one, makes no account" {
  play(() => {
    party = gather(List.filled_by(11, i => "p{i}"))
    lock_the_door()
    sign_up("early", party.code.lower_ascii())
    match each("finished", "full", "deleted", "replaced") {
      "finished" => party.host().send(Server.endings.finish(party.id))
      "full" => _ = joined("last", pass: phrase).send(Server.players.join(party.code))
      "deleted" => party.host().send(Server.endings.delete(party.id))
      else => party.host().send(Server.players.remove(party.id, party.id_of("p1")))
    }

    for name in ["late", "early"] {
      expect sign_up(name, party.code) fails e and e.message == refusal
    }

    expect not has_account("late")
  })
}

test "a code that's replaced while its guest is signing up makes no account" {
  play(() => {
    party = gather(["Ann", "Bo"])
    lock_the_door()
    removing = party.host().new_call(Server.players.remove(party.id, party.id_of("Bo")))
    joining = Server.account.join("Mal", "mal@example.com", "a-password", party.code)

    // The old code is still on show while the removal is being saved.
    scenarios.set_disk_fault(:slow(1s))
    replies = tasks.map_index(2, i => {
      if i == 0 { return removing.send() }
      scenarios.wait(100ms)
      anonymous().post_call(joining)
    })

    expect replies[0].status() == 200 and replies[1].contains(refusal) and not has_account("mal")
  })
}

test "the form asks for the phrase only if there is one, and takes a code too" with test_tabs {
  play(() => {
    party = gather(["Ann"])
    tab = open_tab("/")
    tab.click("Create an account")
    expect not tab.is_visible(pass_field)

    lock_the_door()
    tab.reload()
    tab.click("Create an account")
    expect tab.is_visible(pass_field)
    tab.click("I already have an account")
    join_by_form(tab, "Bo")
    expect tab.is_visible(refusal)
    tab.type(pass_field, each(phrase, party.code))
    tab.click("Create my account")
    expect tab.is_visible("Sign out")
  })
}

test "a guest whose link has lapsed is then asked for the phrase" with test_tabs {
  play(() => {
    lock_the_door()
    tab = open_tab("/join/AAAA-AAAA-AAAA")
    join_by_form(tab, "Bo")
    expect tab.is_visible(refusal)
    tab.type(pass_field, phrase)
    tab.click("Create my account")
    expect has_account("Bo")
  })
}

test "the phrase is in no page, reply, log or file" with test_tabs {
  play(() => {
    since = checkpoint()
    lock_the_door()
    tab = open_tab("/")
    join_by_form(tab, "Ann")
    tab.type(pass_field, phrase)
    expect tab.attribute(pass_field, "type") == "password"
    tab.click("Create my account")
    expect tab.is_visible("Sign out") and not tab.received_text().contains("walrus")
    expect since.places_reached("walrus").is_empty()
    expect scenarios.count_writes_containing("walrus") == 0
  })
}
