// These tests run the real main as several processes on a simulated machine.
import server/scenarios {
  CommandResult, HostProcess, check_all_or_nothing, check_concurrent, main_host, move_clock,
  read_file, run_command, start_command, wait, wait_for, write_file,
}
import json
import sim
import tasks
import ./receipts
import ./samples

// What the fake batch command has done. It takes ten seconds, and makes a litre from five kilos.
// Then it closes its output, and rinses for as long as it's told to before it exits.
type PressLog { runs: List<Text> = [], is_broken: Bool = false, rinse: Duration = 0s }

fn PressLog.begin(edit self, tickets: Str) -> Bool {
  @runs.push(copy tickets)
  not @is_broken
}

fn PressLog.history(self) -> List<Text> { @runs }
fn PressLog.set_broken(edit self, is_broken: Bool) { @is_broken = is_broken }
fn PressLog.rinse_time(self) -> Duration { @rinse }
fn PressLog.set_rinse_time(edit self, time: Duration) { @rinse = time }

shared port FakePress = PressLog { begin, history, set_broken, rinse_time, set_rinse_time }
with scenarios, FakePress = PressLog {}

// A simulated process can't turn into another program. So this does the launcher's work up to that
// point, and then plays the command. The scripts in test/ cover the real thing.
fn launch_fake_press() -> u8 {
  number = Env.args()[2].to_int() else panic("that's the batch's number")
  code = play_press(number) catch e { io.report(1, "{e}") }
  if FakePress.rinse_time() > 0s { _ = tasks.sleep(FakePress.rinse_time()) }
  code
}

fn play_press(number: Int) -> u8 {
  _locked = press.mark_started(Mill("mill"), number)
  output = io.open_to_write("mill/batches/{number}/output", durable: false)
  output.add("grind\n")
  input = read_file("mill/batches/{number}/loads") else panic("the launcher saved this")
  rows = input.lines().map(line => line.split('\t').list())
  works = FakePress.begin(rows.map(row => row[0]).join(" "))
  _ = tasks.sleep(10s)
  if not works { fail error.other("the press is jammed") }

  weight = rows.sum(row => Thousandths.read(row[1]) else panic("that's a weight"))
  output.add("oil {weight.div(5, :down)}\n")
  0
}

// Runs a scene in which the folder `mill` takes batches of 900 to 1,000 kg.
fn at_mill(scene: fn()) {
  scenarios.run(main, autostart: false, other_programs: _ => launch_fake_press(), () => {
    Exec.register("press", exec.Script {})  // This is only looked up.
    expect run_command("mill init --capacity 1000") == CommandResult {}
    scene()
  })
}

fn post_line(ticket: Str, kg: Int, options: Str = "--within 10m") -> Text {
  "mill post {ticket} --grower Amina --kg {kg} --variety picholine --press press {options}"
}

// Starts a station, and gives it time to post its load.
fn post(ticket: Str, kg: Int, options: Str = "--within 10m") -> HostProcess {
  station = start_command(post_line(ticket, kg, options))
  wait(2s)
  station
}

// Waits for a station's receipt, and returns its batch and share as in "1: 120.000".
fn receipt(station: HostProcess, limit: Duration = 30s) -> Text {
  expect station.wait_for_exit(limit) == 0
  lines = station.stdout().lines().map(line => line.words().list())
  "{lines[3][1].trim_suffix(",")}: {lines[4][1]}"
}

fn wait_for_report() {
  wait_for(10s, () => (read_file("mill/batches/1/output") else "").contains("oil"))
}

// Runs the test once for each file operation of the next `limit`, and kills the process just before
// that one.
fn kill_at_each_step(process: HostProcess, limit: Duration) {
  operation = each(1..=150)
  (_, killed) =
    sim.pause_at_file_operation(operation, 1m, () => wait(limit), _ => process.signal(:kill))
  if operation == 1 { expect killed is not none }
  if operation == 150 { expect killed is none }  // So no step is left out.
}

// How long a waiter may take to notice something that doesn't wake it, with a little to act on it.
const notice_limit = 1s + 50ms

fn refusal(message: Str) -> CommandResult {
  CommandResult { exit_code: 1, stderr: "olives: {message}\n" }
}

test "a mill is set up once" {
  at_mill(() => {
    expect run_command("mill status").stdout
      == "A batch is 900.000 to 1000.000 kg.\nNo loads are waiting.\n"
    expect run_command("mill init --capacity 1000 --full-at 900") == CommandResult {}
    expect run_command("mill init --capacity 500")
      == refusal("this mill already has batches of 900.000 to 1000.000 kg")
    expect run_command("other init --capacity 500 --full-at 501").exit_code == 2
    expect run_command("other status")
      == refusal("\"other\" isn't a mill's folder, which `init` makes")
  })
}

test "a batch is full from the weight that's given, or from 90% rounded up" {
  at_mill(() => {
    (options, sizes) = each(
      ("--capacity 500 --full-at 20", "20.000 to 500.000"),
      ("--capacity 500 --full-at 500", "500.000 to 500.000"),
      ("--capacity 0.011", "0.010 to 0.011"),
      ("--capacity 0.001", "0.001 to 0.001"),
    )

    expect run_command("other init {options}") == CommandResult {}
    expect run_command("other status").stdout.starts_with("A batch is {sizes} kg.")
  })
}

test "setting a mill up again loses no load, even during a change" {
  at_mill(() => {
    post("a", 600).signal(:kill)
    post("b", 700).signal(:kill)
    check_concurrent("mill init --capacity 1000", "mill withdraw a", reads: ["mill status"])
    expect run_command("mill init --capacity 1000") == CommandResult {}
    expect run_command("mill status").stdout.contains("700.000")
  })
}

test "a folder that's named by mistake is left as it was" {
  at_mill(() => {
    write_file("photos/grove.jpg", "")
    post_there = post_line("a", 10).replace("mill", "photos")
    expect run_command(each(post_there, "photos withdraw a", "photos record 1 5", "photos retry 1"))
      == refusal("\"photos\" isn't a mill's folder, which `init` makes")
    expect io.list_names("photos") == ["grove.jpg"]
  })
}

test "a receipt that can't be read doesn't free its ticket" {
  at_mill(() => {
    expect receipt(post("a", 1000)) == "1: 200.000"
    if each(true, false) {
      write_file("mill/receipts/a.json", "\{")
    } else {
      main_host().edit_disk((edit disk) => disk.denied = ["mill/receipts/a.json"])
    }

    result = run_command(post_line("a", 1000))
    expect result.exit_code == 1 and result.stderr.contains("mill/receipts/a.json")
    expect FakePress.history() == ["a"]
  })
}

test "a board that has been edited into an overfull batch, a mixed one or too heavy a load is refused" {
  at_mill(() => {
    _ = jam_the_press()
    _ = post("c", 700)
    saved = read_file("mill/board.json") else panic("the mill has a board")
    (front, some(back)) = saved.cut_text(`"is_organic": false`) else panic("a load has a kind")
    write_file(
      "mill/board.json",
      each(
        saved.replace("600.000", "600.001"),
        front + `"is_organic": true` + back,
        saved.replace("700.000", "1000.001"),
      ),
    )

    result = run_command("mill retry 1")
    expect result.exit_code == 1 and result.stderr.contains("is damaged")
  })
}

test "a damaged board is reported and left alone" {
  at_mill(() => {
    write_file("mill/board.json", "\{")
    result = run_command(each("mill status", "mill init --capacity 1000"))
    expect result.exit_code == 1 and result.stderr.contains("is damaged")
    expect read_file("mill/board.json") == "\{"
  })
}

test "a mill that has lost its board isn't set up as a new one" {
  at_mill(() => {
    expect receipt(post("a", 1000)) == "1: 200.000"
    io.remove("mill/board.json")
    expect run_command("mill init --capacity 1000")
      == refusal("\"mill\" has batches or receipts but no board.json, so use a new folder")
  })
}

test "whichever parts of the folder are lost, no batch that it remembers gives up its number" {
  at_mill(() => {
    expect receipt(post("a", 1000)) == "1: 200.000"
    kept = List.filled_by(4, _ => each(true, false))
    for i, part in ["board.json", "receipts", "batches", "lock"] {
      if not kept[i] { io.remove_tree("mill/{part}") }
    }

    _ = run_command("mill init --capacity 1000")
    result = run_command(post_line("b", 950))
    if kept[0] {
      expect result.stdout.contains("batch   2,")
    } else if kept[1] or kept[2] {
      expect result.exit_code == 1 and FakePress.history() == ["a"]
    } else {
      expect result.stdout.contains("batch   1,")  // Nothing says that this was ever a mill.
    }
  })
}

test "whatever fails, init makes a whole mill or none" {
  at_mill(() => check_all_or_nothing("other init --capacity 500", reads: ["other status"]))
}

test "the station that fills a batch organizes it, and each gets a receipt" {
  at_mill(() => {
    (first, other, last) = (post("a", 600), post("b", 700), post("c", 350))
    expect receipt(first) == "1: 120.000" and receipt(last) == "1: 70.000"
    expect first.stdout().starts_with("ticket  a\ngrower  Amina\n")
    expect last.stderr().contains("organizing") and not first.stderr().contains("organizing")
    expect other.exit_code() is none and FakePress.history() == ["a c"]
  })
}

test "a deadline presses what there is, and keeps organic fruit apart" {
  at_mill(() => {
    (patient, organic) = (post("a", 100), post("b", 200, "--organic --within 2m"))
    hurried = post("c", 300, "--within 1m")
    wait(57s)
    expect FakePress.history().is_empty()
    wait(2s)
    expect FakePress.history() == ["a c"]
    expect receipt(patient) == "1: 20.000" and receipt(hurried) == "1: 60.000"
    expect receipt(organic, 2m) == "2: 40.000" and FakePress.history() == ["a c", "b"]
  })
}

test "a variety's spelling doesn't keep loads apart" {
  at_mill(() => {
    first = post("a", 600)
    _ = start_command(post_line("b", 400).replace("picholine", "'Picholine '"))
    expect receipt(first) == "1: 120.000"
  })
}

test "the command outlives its organizer, and isn't run again" {
  at_mill(() => {
    (other, organizer) = (post("a", 600), post("b", 400))
    organizer.signal(:kill)
    expect receipt(other) == "1: 120.000"
    expect receipt(start_command("mill wait b --press press")) == "1: 80.000"
    expect FakePress.history() == ["a b"]
  })
}

test "a load whose station has died is still pressed by its deadline" {
  at_mill(() => {
    post("a", 100, "--within 1m").signal(:kill)
    expect receipt(post("b", 100), 75s) == "1: 20.000" and FakePress.history() == ["a b"]
  })
}

test "a ticket is one delivery's for good, and posting it again only waits" {
  at_mill(() => {
    (first, again) = (post("a", 500), post("a", 500))
    expect run_command(post_line("a", 501)) == refusal("another load has the ticket a")
    _ = post("b", 500)
    expect receipt(first) == "1: 100.000" and receipt(again) == "1: 100.000"
    expect run_command(post_line("a", 500)).stdout == first.stdout()
    expect run_command(post_line("a", 501)) == refusal("another load has the ticket a")
    expect FakePress.history() == ["a b"]
  })
}

test "a ticket that's posted again with any other detail is refused, wherever its load is" {
  at_mill(() => {
    _ = post("a", 500)
    match each("waiting", "pressing", "pressed", "withdrawn") {
      "pressing" => _ = post("b", 500)
      "pressed" => expect receipt(post("b", 500)) == "1: 100.000"
      "withdrawn" => expect run_command("mill withdraw a").exit_code == 0
      else => {}
    }

    board_before = read_file("mill/board.json")
    same = post_line("a", 500)
    for line in [
      same + " --organic",
      same.replace("picholine", "haouzia"),
      same.replace("Amina", "Youssef"),
      same.replace("500", "500.001"),
    ] {
      expect run_command(line) == refusal("another load has the ticket a")
    }

    expect read_file("mill/board.json") == board_before
  })
}

test "a ticket that's posted again keeps its first deadline" {
  at_mill(() => {
    post("a", 500, "--within 1m").signal(:kill)
    again = post("a", 500, each("--within 0s", "--within 1h", "--by 1999-01-01T12:00:00Z"))
    wait(55s)
    expect FakePress.history().is_empty()
    expect receipt(again, 15s) == "1: 100.000"
  })
}

test "a post that can't be served leaves nothing on the board" {
  at_mill(() => {
    Exec.only_scripts = true
    expect run_command(post_line("a", 1001))
      == refusal("a batch holds at most 1000.000 kg, so post this as smaller loads")
    expect run_command(post_line("a", 10, "--by 1999-01-01T12:00:00+01:00"))
      == refusal("the deadline, 1999-01-01T11:00:00.000Z, has passed")
    expect run_command(post_line("a", 10).replace("press press", "press nothing"))
      == refusal("can't run nothing: no such file or folder")
    expect run_command("mill wait a --press nothing")
      == refusal("can't run nothing: no such file or folder")
    for line in [post_line("a", 0), post_line("../a", 10), post_line("a", 10, "")] {
      expect run_command(line).exit_code == 2
    }

    expect run_command("mill wait a --press press") == refusal("no load has the ticket a")
  })
}

test "a withdrawn load isn't pressed, and its station is told" {
  at_mill(() => {
    station = post("a", 600)
    for _ in 0..2 {
      expect run_command("mill withdraw a") == CommandResult { stdout: "a is withdrawn\n" }
    }

    expect station.wait_for_exit(2s) == 3 and station.stdout() == ""
    expect run_command(post_line("a", 600)).exit_code == 3
    expect receipt(post("b", 400, "--within 5s")) == "1: 80.000" and FakePress.history() == ["b"]
  })
}

test "a load can't be withdrawn during or after its pressing" {
  at_mill(() => {
    station = post("a", 950)
    too_late = refusal("it's too late to withdraw a, which is in batch 1")
    expect run_command("mill withdraw a") == too_late
    expect receipt(station) == "1: 190.000"
    expect run_command("mill withdraw a") == too_late
    expect run_command("mill withdraw b") == refusal("no load has the ticket b")
  })
}

test "whatever fails, a withdrawal is whole or not made" {
  at_mill(() => {
    post("a", 600).signal(:kill)
    check_all_or_nothing("mill withdraw a", reads: ["mill status"])
  })
}

test "a withdrawal at the moment of a claim either wins or is refused" {
  at_mill(() => {
    first = post("a", 600)
    (second, withdrawal) = simulate(
      only: [],
      () => tasks.all(
        () => start_command(post_line("b", 400, "--within 1m")),
        () => run_command("mill withdraw a"),
      ),
    )

    expect receipt(second, 2m) == "1: 80.000"
    if withdrawal.exit_code == 0 {
      expect first.wait_for_exit(2s) == 3 and FakePress.history() == ["b"]
    } else {
      expect withdrawal == refusal("it's too late to withdraw a, which is in batch 1")
      expect receipt(first) == "1: 120.000" and FakePress.history() == ["a b"]
    }
  })
}

// Leaves batch 1 stuck, with the loads a and b, and returns their stations.
fn jam_the_press() -> (HostProcess, HostProcess) {
  FakePress.set_broken(true)
  stations = (post("a", 600), post("b", 400))
  wait(1m)
  FakePress.set_broken(false)
  stations
}

test "a batch with no report waits for the miller to record its oil" {
  at_mill(() => {
    (first, second) = jam_the_press()
    expect first.exit_code() is none and first.stderr().contains("batch 1 is stuck")
    expect run_command("mill status").stdout.count("batch 1, stuck") == 2
    expect run_command("mill record 1 150.5") == CommandResult {}
    expect receipt(first) == "1: 90.300" and receipt(second) == "1: 60.200"
    expect run_command("mill {each("record 1 99", "retry 1")}")
      == refusal("the oil of batch 1 has already been recorded")
    expect FakePress.history() == ["a b"]
  })
}

test "a retry presses the same loads, and no others" {
  at_mill(() => {
    (first, second) = jam_the_press()
    late = post("c", 1)
    expect run_command("mill retry 1") == CommandResult {}
    expect receipt(first) == "1: 120.000" and receipt(second) == "1: 80.000"
    expect late.exit_code() is none and FakePress.history() == ["a b", "a b"]
  })
}

test "a retry's report is read by itself" {
  at_mill(() => {
    (first, _) = jam_the_press()
    write_file("mill/batches/1/output", "oil 1\noil 2\n".repeat(10))
    expect run_command("mill retry 1") == CommandResult {}
    expect receipt(first) == "1: 120.000"
  })
}

// Returns what each of batch 1's files holds.
fn batch_files() -> List<Text> {
  io.list_names("mill/batches/1").filter_map(name => read_file("mill/batches/1/{name}"))
}

test "a retry keeps what the earlier try printed" {
  at_mill(() => {
    (first, _) = jam_the_press()
    write_file("mill/batches/1/output", "oil 171,2\n")
    expect run_command("mill retry 1") == CommandResult {}
    expect receipt(first) == "1: 120.000" and batch_files().has("oil 171,2\n")
  })
}

test "wherever the power fails in a run of retries, nothing that a try printed is lost" {
  at_mill(() => {
    _ = jam_the_press()
    FakePress.set_broken(true)
    var printed = List<Text>()
    operation = each(1..=150)
    for attempt in 1..=3 {
      printed.push("try {attempt} made no oil\n")
      write_file("mill/batches/1/output", printed[attempt - 1])
      io.sync_tree("mill")  // The kernel does this while the miller decides.
      main_host().kill()
      expect run_command("mill retry 1") == CommandResult {}

      _ = start_command("mill wait a --press press")
      (_, runs_before) = sim.pause_at_file_operation(
        operation,
        1m,
        () => wait(5s),
        _ => {
          main_host().kill()
          FakePress.history().size
        },
      )

      // So no step before the pressing is left out.
      if operation == 150 { expect runs_before is none or runs_before == attempt + 1 }
      main_host().kill()
      main_host().edit_disk((edit disk) => disk.restart(operation))
      _ = start_command("mill wait a --press press")
      wait(15s)
      expect run_command("mill status").stdout.contains("batch 1, stuck")
    }

    expect printed.all(output => batch_files().has(output))
  })
}

test "after a power cut in a retry, nothing that the earlier try printed is taken for a report" {
  at_mill(() => {
    _ = jam_the_press()

    // Two reports count as none. But the retry's first line is just long enough to cover the first.
    write_file("mill/batches/1/output", "oil 1\noil 2\n")
    io.sync_tree("mill")  // The kernel does this while the miller decides.
    expect run_command("mill retry 1") == CommandResult {}
    wait_for(2s, () => FakePress.history().size == 2)
    main_host().kill()
    seed = each(0..50)
    main_host().edit_disk((edit disk) => disk.restart(seed))

    station = start_command("mill wait a --press press")
    wait(1m)
    expect station.exit_code() is none and station.stderr().contains("batch 1 is stuck")
    expect FakePress.history() == ["a b", "a b"]
  })
}

test "the miller can't overrule a command that's running, or one that has reported" {
  at_mill(() => {
    command = "mill {each("record 1 99", "retry 1")}"
    expect run_command(command) == refusal("there's no batch 1")
    post("a", 1000).signal(:kill)
    expect run_command(command) == refusal("the command for batch 1 is still running")
    wait(1m)
    expect run_command(command) == refusal("the oil of batch 1 has already been recorded")
    expect receipt(start_command("mill wait a --press press")) == "1: 200.000"
  })
}

test "the miller isn't refused because a waiter is looking at the output" {
  at_mill(() => {
    (first, _) = jam_the_press()
    look = io.open_to_write("mill/batches/1/output")
    look.lock()
    decision = start_command("mill record 1 150.5")
    wait(1s)
    look.unlock()
    expect decision.wait_for_exit(2s) == 0 and receipt(first) == "1: 90.300"
  })
}

test "an organizer that can't get the command started says so, and leaves the batch to another" {
  at_mill(() => {
    main_host().edit_disk((edit disk) => disk.denied = ["mill/batches/1/output"])
    organizer = post("a", 1000)
    expect organizer.exit_code() == 1 and organizer.stderr().contains("batch 1 couldn't be started")
    expect run_command("mill status").stdout.contains("batch 1, claimed")

    main_host().edit_disk((edit disk) => disk.denied = [])
    expect receipt(start_command("mill wait a --press press")) == "1: 200.000"
    expect FakePress.history() == ["a"]
  })
}

test "whatever fails, the miller's decision is whole or not made" {
  at_mill(() => {
    (first, second) = jam_the_press()
    for station in [first, second] { station.signal(:kill) }
    check_all_or_nothing("mill {each("record 1 99", "retry 1")}", reads: ["mill status"])
  })
}

test "wherever the organizer is killed, its batch is pressed once with nobody's help" {
  at_mill(() => {
    other = post("a", 600)
    organizer = start_command(post_line("b", 400))
    operation = each(1..=120)
    (_, runs_before) = sim.pause_at_file_operation(
      operation,
      1m,
      () => wait(20s),
      _ => {
        organizer.signal(:kill)
        FakePress.history().size
      },
    )

    if operation == 120 { expect runs_before == 1 }  // So no step before the pressing is left out.

    // Either the dead station's load was posted, or the other one is pressed alone at its deadline.
    expect receipt(other, 11m) == "1: 120.000"
    expect FakePress.history() == ["a b"] or FakePress.history() == ["a"]
    was_posted = FakePress.history() == ["a b"]
    expect receipt(start_command(post_line("b", 400, "--within 0s")))
      == if was_posted { "1: 80.000" } else { "2: 80.000" }
  })
}

test "whatever fails, each load is pressed once or withdrawn, and receipts stand" {
  set_time_limit(300s)
  at_mill(() => {
    lines = [
      post_line("a", 600, "--within 4s"),
      post_line("b", 400, "--within 4s"),
      post_line("c", 350, "--within 4s"),
    ]
    first = start_command(lines[0])
    wait(1s)
    (stations, withdrawal) = simulate(() => {
      started = [first, start_command(lines[1]), start_command(lines[2])]
      result = run_command("mill withdraw a")
      wait(16s)
      (started, result)
    })

    // The stations start again, and the miller measures the oil of any batch that was interrupted.
    again = lines.map(line => start_command(line))
    wait(1m)
    for number in 1..=3 { _ = run_command("mill record {number} 100") }
    wait(5s)

    pressed = FakePress.history().flat_map(run => run.words().map(word => Text(word)))
    for i, ticket in ["a", "b", "c"] {
      is_withdrawn = ticket == "a" and again[i].exit_code() == 3
      expect is_withdrawn or again[i].exit_code() == 0
      expect pressed.count(each => each == ticket) <= if is_withdrawn { 0 } else { 1 }
      if stations[i].exit_code() is some(0 | 3) {
        expect stations[i].exit_code() == again[i].exit_code()
        expect stations[i].stdout() == again[i].stdout()
      }
    }

    if withdrawal.exit_code == 0 { expect again[0].exit_code() == 3 }
    expect_batches_add_up(["a", "b", "c"])
  })
}

fn expect_batches_add_up(tickets: [Str]) {
  var filed = List<receipts.Receipt>()
  for ticket in tickets {
    text = read_file("mill/receipts/{ticket}.json") else panic("every load has an outcome")
    if json.decode<receipts.Outcome>(text) is :pressed(each) { filed.push(each) }
  }

  for one in filed {
    batch = filed.filter(each => each.batch == one.batch)
    expect batch.sum(each => each.share) == one.batch_oil
    expect batch.sum(each => Thousandths(each.load.weight)) == one.batch_weight <= 1000
  }
}

test "a waiter hears of a change at once" {
  at_mill(() => {
    station = post("a", 600)
    wait(each(100ms, 600ms))
    expect run_command("mill withdraw a").exit_code == 0
    expect station.wait_for_exit(50ms) == 3
  })
}

test "wherever the organizer dies once the command has ended, the others get their receipts" {
  at_mill(() => {
    (other, organizer) = (post("a", 600), post("b", 400))
    other.signal(:stop)  // So it can't do the filing first.
    wait(8s - 100ms)
    kill_at_each_step(organizer, 1s)

    other.signal(:cont)
    expect receipt(other, notice_limit) == "1: 120.000"
    expect receipt(start_command("mill wait b --press press"), 50ms) == "1: 80.000"
    expect FakePress.history() == ["a b"]
  })
}

test "wherever the miller's command dies, oil that it recorded reaches the waiters" {
  at_mill(() => {
    (first, second) = jam_the_press()
    for station in [first, second] { station.signal(:stop) }
    kill_at_each_step(start_command("mill record 1 150.5"), 1s)

    is_recorded = not run_command("mill status").stdout.contains("batch 1")
    if not is_recorded {
      expect run_command("mill record 1 150.5") == CommandResult {}
    }

    for station in [first, second] { station.signal(:cont) }
    expect receipt(first, notice_limit) == "1: 90.300" and receipt(second, 50ms) == "1: 60.200"
  })
}

test "wherever a withdrawal dies, a load that it took back has its station told" {
  at_mill(() => {
    station = post("a", 600)
    station.signal(:stop)
    kill_at_each_step(start_command("mill withdraw a"), 1s)

    is_withdrawn = not run_command("mill status").stdout.contains("Amina")
    station.signal(:cont)
    expect station.wait_for_exit(notice_limit) == if is_withdrawn { some(3) } else { none }
  })
}

// Plays an organizer that fills a batch with 400 kg, stalls for `time` and dies, which wakes
// nobody.
fn claim_and_stall(time: Duration) {
  folder = Mill("mill")
  _organizer = folder.change((edit current) => {
    expect current.post(samples.load("b", 400), samples.hour(0)) == 1
    press.take_charge(folder, 1, current.batches[1], 0s) else panic("nobody else has seen it")
  })

  wait(time)
}

test "a waiter takes over within a second from an organizer that dies before the start" {
  at_mill(() => {
    other = post("a", 600)
    claim_and_stall(100ms * each(1..=30))
    expect FakePress.history().is_empty()
    wait(notice_limit)
    expect FakePress.history() == ["a b"] and receipt(other) == "1: 120.000"
  })
}

test "a waiter reads the report within a second if the organizer has died" {
  at_mill(() => {
    (other, organizer) = (post("a", 600), post("b", 400))
    organizer.signal(:kill)

    // This wakes the waiter, and so sets where the command's end falls between two of its looks.
    wait(100ms * each(0..20))
    _ = start_command(post_line("c", 1))
    wait_for_report()
    expect receipt(other, notice_limit) == "1: 120.000"
  })
}

test "a batch is claimed at its deadline, and neither before nor after" {
  sim.set_max_delay(0ms)
  at_mill(() => {
    within = each(250ms, 1500ms, 61_700ms)
    by_date = each(true, false)
    deadline = if by_date { "--by {Clock.now() + within}" } else { "--within {within.ms()}ms" }
    _ = start_command(post_line("a", 100, deadline))
    wait(within - 50ms)
    expect FakePress.history().is_empty()
    wait(100ms)
    expect FakePress.history() == ["a"]
  })
}

test "a deadline follows the clock when that's set" {
  at_mill(() => {
    _ = post("a", 100, "--within 1m")
    move_clock(-1h)
    wait(2m + each(0s, 1s))
    expect FakePress.history().is_empty()
    move_clock(1h)
    wait(notice_limit)
    expect FakePress.history() == ["a"]
  })
}

test "with no inotify, a waiter still hears of a change within a second" {
  at_mill(() => {
    main_host().edit_disk((edit disk) => disk.max_watches = 0)
    (first, second) = jam_the_press()
    waiting = post("c", 600)
    wait(each(100ms, 1100ms))
    expect run_command("mill record 1 150.5") == CommandResult {}
    expect run_command("mill withdraw c").exit_code == 0
    wait(notice_limit)
    expect receipt(first, 0s) == "1: 90.300" and receipt(second, 0s) == "1: 60.200"
    expect waiting.exit_code() == 3
  })
}

test "a command that lingers after closing its output doesn't hold up its organizer's receipt" {
  sim.set_max_delay(0ms)
  at_mill(() => {
    FakePress.set_rinse_time(1h)
    other = post("a", 600)
    if each(true, false) { other.signal(:kill) }
    organizer = post("b", 400)
    wait_for_report()
    expect receipt(organizer, notice_limit) == "1: 80.000"
  })
}

test "a retry isn't held up by the earlier try's organizer or command" {
  at_mill(() => {
    FakePress.set_broken(true)
    (other, organizer) = (post("a", 600), post("b", 400))
    if each(true, false) { organizer.signal(:stop) } else { FakePress.set_rinse_time(1h) }
    wait(1m)
    FakePress.set_broken(false)
    expect run_command("mill retry 1") == CommandResult {}
    expect receipt(other, 12s) == "1: 120.000" and FakePress.history() == ["a b", "a b"]
  })
}
