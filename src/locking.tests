// Ordering and locking a ranking through the page. What's saved has to be what its guesser was
// looking at.
import random { Rng }
import test_server
import test_tabs { BoundingBox, BrowserTab, css, in_row }
import server/scenarios { becomes_true, kill, start, wait }
import ../share/round_state { Role }
import ./helpers { arrange, lapping, Party, started }
import ./main { play }
import ./rounds

with scenarios, test_tabs

const lock = "Lock my ranking"

// The open list from top to bottom. A word that's being moved keeps its place in the document, so
// this goes by where each is drawn.
fn drawn(tab: BrowserTab) -> List<Text> {
  (listed, boxes) = (tab.texts(css(".mine .word")), tab.bounding_boxes(css(".mine .word")))
  listed.sorted_by(word => boxes[listed.find(word) else never].y.to_int() else never)
}

// A round that has its clue, the head guesser's tab, and their list as it was dealt.
fn ranking() -> (Party, BrowserTab, List<Text>) {
  party = started(["Ann", "Bo", "Cy"])
  party.give_clue()
  tab = party.tab_of(:head)
  tab.resize(1280, 1000)
  (party, tab, party.answer(:head).words)
}

fn saved(party: Party) -> List<Text>? { party.sight(party.who_is(:head)).head.ranking }

// A lock is then on its way until the network is `:ok` again.
fn hold_up_locks(tab: BrowserTab) {
  tab.set_network(:lost_request(test_server.every_time), only: "/_calls/rounds/lock")
}

// These go by a place in the list, so they can be tried whether or not a control is there.
type Row = Int where 0 <= it <= 4
type Part = handle | word | arrow

fn spot(tab: BrowserTab, row: Row, part: Part) -> (F64, F64) {
  panel = tab.bounding_box(css(".mine"))
  box = tab.bounding_boxes(css(".mine li")).sorted_by(box => box.y.to_int() else never)[row]
  across = match part {
    :handle => 28.0
    :word => box.width / 2.0
    :arrow => box.width - 30.0
  }

  (box.x - panel.x + across, box.y - panel.y + box.height / 2.0)
}

fn point_at(tab: BrowserTab, row: Row, part: Part) {
  (x, y) = spot(tab, row, part)
  tab.point_at(css(".mine"), x, y)
}

fn click_at(tab: BrowserTab, row: Row, part: Part) {
  point_at(tab, row, part)
  tab.pointer_down()
  tab.pointer_up()
}

fn drag(tab: BrowserTab, from: Row, to: Row) {
  point_at(tab, from, :word)
  tab.pointer_down()
  point_at(tab, to, :arrow)
  tab.pointer_up()
}

type Way = arrow | dragging | keys

fn move_second_up(tab: BrowserTab, way: Way) {
  match way {
    :arrow => click_at(tab, 1, :arrow)
    :dragging => drag(tab, 1, 0)
    :keys => {
      click_at(tab, 1, :handle)
      tab.press("up")
      tab.press("space")
    }
  }
}

test "a word that the keys have moved is locked where it's drawn, dropped or not" {
  set_time_limit(3m)  // It needs a real browser.
  is_dropped = each(true, false)
  play(() => {
    (party, tab, listed) = ranking()
    order = [4, 0, 1, 2, 3].map(i => listed[i])
    tab.click("Move {listed[4]}")
    for _ in 0..4 { tab.press("up") }
    if is_dropped { tab.press("space") }
    expect drawn(tab) == order
    tab.click(lock)
    expect saved(party) == order
  })
}

test "the numbers follow an unfinished move, and one that's canceled isn't locked" {
  set_time_limit(3m)  // It needs a real browser.
  play(() => {
    (party, tab, listed) = ranking()
    tab.click("Move {listed[4]}")
    for _ in 0..4 { tab.press("up") }
    expect listed.map(word => tab.texts(in_row(word, css(".rank")))[0]) == ["2", "3", "4", "5", "1"]
    tab.press("escape")
    tab.click(lock)
    expect saved(party) == listed
  })
}

test "a list can't be reordered while its lock is on its way" {
  set_time_limit(3m)  // It needs a real browser.
  play(() => {
    (party, tab, listed) = ranking()
    hold_up_locks(tab)
    tab.click(lock)
    for way in Way.all {
      wait(2s)
      move_second_up(tab, way)
      expect drawn(tab) == listed and saved(party) is none
    }

    tab.set_network(:ok)
    wait(10s)
    expect drawn(tab) == listed and saved(party) == listed
  })
}

test "if a lock fails, the list can be reordered and locked again" {
  set_time_limit(3m)  // It needs a real browser.
  way = each(Way.all)
  play(() => {
    (party, tab, listed) = ranking()
    tab.set_network(:offline)
    tab.click(lock)
    wait(45s)
    tab.set_network(:ok)
    wait(10s)
    expect saved(party) is none

    move_second_up(tab, way)
    tab.click(lock)
    expect saved(party) == [1, 0, 2, 3, 4].map(i => listed[i])
  })
}

test "a lock that fails leaves an unfinished move where it was drawn, and no word in hand" {
  set_time_limit(3m)  // It needs a real browser.
  play(() => {
    (_, tab, listed) = ranking()
    tab.click("Move {listed[4]}")
    for _ in 0..4 { tab.press("up") }
    tab.set_network(:offline)
    tab.click(lock)
    wait(45s)
    expect tab.count(css(".mine [aria-pressed=true]")) == 0
    tab.click("Move {listed[3]} up")
    expect drawn(tab) == [4, 0, 1, 3, 2].map(i => listed[i])
  })
}

// ## The order that's kept until then

test "a guesser drags a word to its place, and it's still there after a look at another screen" {
  set_time_limit(2m)  // It needs a real browser.
  play(() => {
    party = started()
    party.give_clue()
    (tab, listed) = (party.tab_of(:head), party.answer(:head).words)
    tab.drag(css(".word", text: listed[3]), css(".word", text: listed[0]))
    wait(1s)
    tab.click("Rounds")
    tab.click("Play")
    tab.click(lock)
    expect saved(party) == [3, 0, 1, 2, 4].map(i => listed[i])
  })
}

test "a guesser's order is still there after a reload" {
  set_time_limit(2m)  // It needs a real browser.
  play(() => {
    party = started()
    party.give_clue()
    (tab, listed) = (party.tab_of(:head), party.answer(:head).words)
    tab.click("Move {listed[1]} up")
    tab.reload()
    expect tab.texts(css(".head .word")) == [1, 0, 2, 3, 4].map(i => listed[i])
  })
}

type Interruption = reload | closed_tab | other_page | other_game | server_restart

// Returns the tab that the guesser carries on in.
fn interrupt(party: Party, tab: BrowserTab, how: Interruption) -> BrowserTab {
  match how {
    :reload => tab.reload()
    :closed_tab => {
      tab.close()
      return party.tab_of(:head)
    }
    :other_page => {
      tab.visit("/how-to-play")
      tab.back()
    }
    :other_game => {
      other = guessing_again(party)
      tab.visit("/games/{other.id}")
      tab.click("Move {tab.texts(css(".mine .word"))[1]} up")
      tab.visit("/games/{party.id}")
    }
    :server_restart => {
      kill()
      start([])
      wait(10s)
    }
  }

  tab
}

// Another game of the same players, in which this one's head guesser has a list to rank.
fn guessing_again(party: Party) -> Party {
  other = party.another_game(:kitchen)
  other.deal()
  if other.name_of(:giver) == party.name_of(:head) {
    other.play_out(1, 1)
    other.deal()
  }

  other.give_clue()
  other
}

test "the order that's locked is the one that the guesser made, whatever came between" {
  set_time_limit(3m)  // It needs a real browser.
  how = each(Interruption.all)
  play(() => {
    party = started(["Ann", "Bo", "Cy"])
    party.give_clue()
    (tab, listed) = (party.tab_of(:head), party.answer(:head).words)
    order = [2, 0, 1, 4, 3].map(i => listed[i])
    arrange(tab, order)
    interrupt(party, tab, how).click(lock)
    expect saved(party) == order
  })
}

test "a guesser can still rank if their browser has no room to keep the order" {
  set_time_limit(2m)  // It needs a real browser.
  play(() => {
    party = started()
    party.give_clue()
    (tab, listed) = (party.tab_of(:head), party.answer(:head).words)
    order = [2, 0, 1, 4, 3].map(i => listed[i])
    tab.set_storage_full(true)
    arrange(tab, order)
    tab.click(lock)
    expect saved(party) == order
  })
}

test "a guesser's order doesn't follow them into the next round" {
  set_time_limit(2m)  // It needs a real browser.
  play(() => {
    party = started(["Ann", "Bo", "Cy"])
    party.give_clue()
    tabs = [party.tab_of(:head), party.tab_of(:belly)]
    for tab in tabs { tab.click("Move {tab.texts(css(".mine .word"))[1]} up") }
    names = [party.name_of(:head), party.name_of(:belly)]
    party.host().send(Server.rounds.call_off(party.id, 1))
    party.deal()
    party.give_clue()
    wait(2s)

    // One of the two is now the giver, and the other guesses again.
    again = if names[0] == party.name_of(:giver) { 1 } else { 0 }
    role = party.sight(party.client(names[again])).role
    expect tabs[again].texts(css(".mine .word")) == party.answer(role).words
  })
}

// ## Whatever the guesser does

type Gesture =
  | click(Row, Part)
  | drag(Row, Row)
  | lift_and_press(Row, List<Text>)
  // A finger drags a word by its handle, and stays down.
  | hold(Row, Row)
  | move_in_other_tab(Row)

type Press = click | tap | enter

const keys: List<Text> = ["up", "up", "up", "down", "down", "down", "space", "escape"]

fn draw_gesture(edit rng: Rng) -> Gesture {
  (from, to) = (Row(rng.below(5)), Row(rng.below(5)))
  match rng.below(6) {
    0 => :click(from, Part.all[rng.below(3)])
    1 => :drag(from, to)
    2 => :hold(from, to)
    3 => :move_in_other_tab(from)
    else => :lift_and_press(from, List.filled_by(3, _ => keys[rng.below(keys.size)]))
  }
}

fn perform(party: Party, tab: BrowserTab, gesture: Gesture, finger: Int) {
  match gesture {
    :click(row, part) => click_at(tab, row, part)
    :drag(from, to) => drag(tab, from, to)
    :lift_and_press(row, pressed) => {
      click_at(tab, row, :handle)
      for key in pressed { tab.press(key) }
    }
    :hold(from, to) => {
      (first, last) = (spot(tab, from, :handle), spot(tab, to, :handle))
      tab.finger_down(css(".mine"), first.0, first.1, finger)
      tab.finger_move(css(".mine"), last.0, last.1, finger)
    }
    :move_in_other_tab(row) => {
      other = party.tab_of(:head)
      click_at(other, row, :arrow)
      other.close()
    }
  }

  wait(1s)
}

// A run takes seconds in a real browser, so this draws its own cases, and fewer than Stet would.
test "the order that's drawn as Lock is pressed stays on screen, and is saved" {
  set_time_limit(5m)
  seed = each(0..24)
  var rng = random.new(seed)
  (before, after) =
    (List.filled_by(3, _ => draw_gesture(edit rng)), List.filled_by(3, _ => draw_gesture(edit rng)))
  press = Press.all[seed % 3]
  play(() => {
    (party, tab, _) = ranking()
    tab.set_frame_rate(10)
    for at, gesture in before { perform(party, tab, gesture, finger: 2 + at) }

    // A browser makes no click of a tap while another finger is down.
    for at, gesture in before {
      if press is :tap and gesture is :hold(..) { tab.finger_up(2 + at) }
    }

    hold_up_locks(tab)
    if press is :enter { tab.focus(lock) }
    order = drawn(tab)
    match press {
      :click => tab.click(lock)
      :tap => tab.tap(lock)
      :enter => tab.press("enter")
    }

    for at, gesture in after {
      perform(party, tab, gesture, finger: 5 + at)
      expect drawn(tab) == order
    }

    tab.set_network(:ok)
    wait(10s)
    expect saved(party) == order and drawn(tab) == order
  })
}

// ## A list that comes up by itself

// Bo's tab in a lap whose three clues have been given. It opens on his head list.
fn ranking_a_lap() -> (Party, BrowserTab) {
  party = lapping(["Ann", "Bo", "Cy"])
  for number in 1..=3 { party.give_clue(round: number) }
  (party, party.open("Bo"))
}

fn locked_by_bo(party: Party, side: Role) -> List<Text>? {
  seen = party.rounds_of("Bo")[party.number_for("Bo", side) - 1]
  if side is :head { seen.head.ranking } else { seen.belly.ranking }
}

// Unlike `tap`, this doesn't wait for a button to be available.
fn touch(tab: BrowserTab, box: BoundingBox) {
  page = tab.bounding_box(css("html"))
  tab.finger_down(css("html"), box.x + box.width / 2.0 - page.x, box.y + box.height / 2.0 - page.y)
  tab.finger_up()
}

test "a second tap on the same spot doesn't lock the next list unread" {
  set_time_limit(3m)  // It needs a real browser.
  play(() => {
    (party, bo) = ranking_a_lap()
    bo.resize(390, 800)
    button = bo.bounding_box(lock)
    touch(bo, button)
    expect bo.texts(css(".mine h3")) == ["Belly list"] and locked_by_bo(party, :head) is not none
    expect bo.bounding_box(lock) == button

    for pause in [600ms, 900ms] {
      wait(pause)
      touch(bo, button)
    }

    wait(5s)
    expect locked_by_bo(party, :belly) is none
    touch(bo, button)
    expect locked_by_bo(party, :belly) is not none
  })
}

test "the next list can be reordered while it can't be locked" {
  set_time_limit(2m)  // It needs a real browser.
  play(() => {
    (party, bo) = ranking_a_lap()
    bo.click(lock)
    listed = drawn(bo)
    bo.click("Move {listed[1]} up")
    order = [1, 0, 2, 3, 4].map(i => listed[i])
    expect drawn(bo) == order and bo.is_disabled(lock)
    wait(2s)
    bo.click(lock)
    expect locked_by_bo(party, :belly) == order
  })
}

test "opening or reloading Play brings no wait, and nor does a single round" {
  play(() => {
    (party, bo) = ranking_a_lap()
    expect bo.is_enabled(lock)
    bo.click(lock)
    bo.reload()
    expect open_task(bo) is :belly and bo.is_enabled(lock)

    party.host().send(Server.rounds.call_off_lap(party.id, 1))
    party.deal()
    guesser = party.tab_of(:head)
    party.give_clue()
    expect becomes_true(1s, () => guesser.is_visible(lock)) and guesser.is_enabled(lock)
  })
}

test "a new lap that comes up on a list waits too" {
  play(() => {
    (party, bo) = ranking_a_lap()
    bo.hide()
    party.host().send(Server.rounds.call_off_lap(party.id, 1))
    party.deal_lap()
    for number in 4..=6 { party.give_clue(round: number) }
    bo.show()
    expect bo.is_visible("Lap 2: 0 of 3 rounds over") and bo.is_disabled(lock)
    wait(2s)
    expect open_task(bo) is :head and bo.is_enabled(lock)
  })
}

type Task = clue | head | belly

table role_for(task: Task) -> Role {
  :clue  => :giver
  :head  => :head
  :belly => :belly
}

type Event =
  | clue_comes(Task)
  | is_called_off(Task)
  | locks_here
  | locks_elsewhere(Task)
  | picks_tab(Task)
  | reloads

// Each event is followed by a pause of so many tenths of a second.
type Tenths = Int where 1 <= it <= 25
type Events = List<(Event, Tenths)> where it.size <= 10

// Play was seen to move to this list at some time between the two.
data Arrival { task: Task, earliest: Moment, latest: Moment }

// What has been seen of Bo's tab.
type Watch { open: Task, looked: Moment, arrivals: List<Arrival> = [] }

fn open_task(tab: BrowserTab) -> Task {
  Task.from_name(tab.texts(css("[role=tab][aria-selected=true] b"))[0].lower_ascii()) else never
}

fn Watch.new(tab: BrowserTab) -> Watch { Watch { open: open_task(tab), looked: Clock.now() } }

fn Watch.look(edit self, tab: BrowserTab) {
  (task, now) = (open_task(tab), Clock.now())
  if task != @open {
    @arrivals.push(Arrival { task, earliest: @looked, latest: now })
  }

  (@open, @looked) = (task, now)
  if not tab.is_visible(lock) { return }

  arrivals = @arrivals.filter(arrival => arrival.task == task)
  if arrivals.any(arrival => now < arrival.earliest + 2s) { expect tab.is_disabled(lock) }
  if arrivals.all(arrival => now > arrival.latest + 2s) { expect tab.is_enabled(lock) }
}

// An event that the game isn't ready for is refused, and changes nothing.
fn happen(party: Party, bo: BrowserTab, edit watch: Watch, event: Event) {
  match event {
    :clue_comes(task) => party.give_clue(round: party.number_for("Bo", role_for(task))) catch _ {}
    :is_called_off(task) => {
      party.host().send(Server.rounds.call_off(party.id, party.number_for("Bo", role_for(task))))
    }
    :locks_here => if bo.is_visible(lock) and bo.is_enabled(lock) { bo.click(lock) }
    :locks_elsewhere(task) => {
      party.lock(role_for(task), 1, round: party.number_for("Bo", role_for(task))) catch _ {}
    }
    :picks_tab(task) => {
      bo.click(css("[role=tab]:nth-child({Int(task) + 1})"))
      watch.open = task
    }
    :reloads => {
      bo.reload()
      watch = Watch(bo)
    }
  }
}

// This plays out whatever the drawn events leave.
const ending: Events = [
  (:clue_comes(:belly), 1),
  (:clue_comes(:head), 1),
  (:clue_comes(:clue), 25),
  (:locks_here, 25),
]

test "Lock is unavailable for two seconds after Play moves to a list, and only then" (
  events: Events,
) {
  set_time_limit(2m)
  play(() => {
    party = lapping()
    bo = party.open("Bo")
    var watch = Watch(bo)
    for (event, tenths) in events + ending {
      happen(party, bo, edit watch, event)
      watch.look(bo)
      for _ in 0..tenths {
        wait(100ms)
        watch.look(bo)
      }
    }
  })
}
