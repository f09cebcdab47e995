// Runs the batch command. Each batch has a folder, batches/NUMBER, with the command's three streams
// in the files `loads`, `output` and `errors`. Two locks say who is still alive:
//
// - The waiter that organizes the batch locks `organizer-1`, or for a retry the next number, so
//   that an earlier organizer can't be in its way. It starts a *launcher*, which is a copy of this
//   program in a session of its own, and hands it that lock. So the pressing goes on, whatever
//   becomes of the organizer.
// - The launcher locks `output`, marks the batch as started and turns into the command, which keeps
//   that open file as its standard output. So this lock is free only when nothing is left that
//   could report the oil. A batch's stage is only changed by whoever holds it.
import error
import exec
import io
import net
import system
import tasks
import ./board { Batch, Board }
import ./loads { Kind, Load, Thousandths }
import ./mill { Mill }
import ./report

pub unique type Organizer { folder: Mill, number: Int, claimed: Batch, lock: io.File }
pub type Launcher { folder: Mill, number: Int, claimed: Batch, child: exec.ChildId }
pub unique type Output { folder: Mill, number: Int, file: io.File }

pub fn check_exists(program: Setting) { exec.check_exists("{program}") }

// Returns none if another waiter stays in charge for all of `wait`.
pub fn take_charge(folder: Mill, number: Int, claimed: Batch, wait: Duration) -> Organizer? {
  require claimed.stage is :claimed

  lock = try open_locked(folder, number, "organizer-{claimed.starts + 1}", wait)
  Organizer { folder, number, claimed, lock }
}

// Returns none if the command, or someone who is reading its report, keeps it for all of `wait`.
pub fn lock_output(folder: Mill, number: Int, wait: Duration) -> Output? {
  folder.read().check_batch(number)
  Output { folder, number, file: try open_locked(folder, number, "output", wait) }
}

// Starts a launcher, unless the command has been started already.
pub fn Organizer.start_launcher(take self, program: Setting) -> Launcher? {
  if not is_unstarted(@folder, @number, @claimed) { return none }

  lock = for_child(@lock)

  // `:file` would make a file that only its owner can open, and stations may be different users.
  errors = for_child(open_to_append(batch_file(@folder, @number, "errors")))
  (top, press) = (exec.any_argument(@folder.top), exec.any_argument(program))
  command: Command = "/proc/self/exe {top} launch {@number} --press={press}"
  options = exec.Start {
    error: :conn(errors.id()),
    extra_fds: [lock.id()],
    group: :new_session,
    input_permit: exec.any_input(),
  }

  match exec.start_detached(command, options) {
    :started(child) => Launcher { folder: @folder, number: @number, claimed: @claimed, child }
    :not_runnable => fail error.other("this program can't start a copy of itself")
    :failed(reason) => fail error.other("batch {@number} couldn't be started: {reason}")
  }
}

// Waits for the command to end. Nothing tells of a command that closes its output and runs on, so
// this looks for that once in each `interval`.
pub fn Launcher.follow(self, interval: Duration) {
  Log.line("olives: this station is organizing batch {@number}")

  var ending = exec.StopResult.timed_out
  loop {
    ending = tasks.limit_waits(interval, () => exec.wait_for_end(@child))
    if ending is not :timed_out { break }
    if is_unstarted(@folder, @number, @claimed) { continue }
    if lock_output(@folder, @number, 0s) is not none { return }
  }

  if is_unstarted(@folder, @number, @claimed) {
    errors = batch_file(@folder, @number, "errors")
    fail error.other("batch {@number} couldn't be started, see {errors.display()}")
  }

  if ending is not :exited(0) {
    Log.line("olives: the command for batch {@number}: {ending}")
  }
}

fn is_unstarted(folder: Mill, number: Int, claimed: Batch) -> Bool {
  folder.read().batches.get(number) == claimed
}

// If the batch was started, its command has now ended, so this records what it reported.
pub fn Output.conclude(self) {
  claim before Board.conclude(_, number, reported) {
    number == @number
      and any Output.printed(_) returned printed { reported == report.oil_in(printed) }
  }

  oil = report.oil_in(@printed())
  @folder.change((edit current) => current.conclude(@number, oil))
}

fn Output.printed(self) -> List<u8> { io.read(batch_file(@folder, @number, "output")) }

// Is the launcher. It returns only if the command can't be run.
pub fn launch(folder: Mill, number: Int, program: Setting) -> system.FsError {
  claim before exec.replace(_, _) { mark_started(number: number) returned _ }

  (output, settings) = mark_started(folder, number)
  stream = for_child(output.file)
  options = exec.Start {
    input: :file(batch_file(folder, number, "loads"), :read),
    output: :conn(stream.id()),
    settings,
    input_permit: exec.any_input(),
  }

  exec.replace("{program}", options)
}

// Gets a claimed batch's files ready, and returns its locked output and its command's variables.
pub fn mark_started(folder: Mill, number: Int) -> (Output, List<exec.EnvVar>) {
  claim if succeeds {
    Board.start(_, number) returned _ and Mill.change never failed
  }

  output = lock_output(folder, number, forever) else panic("that wait has no end")
  settings = folder.change((edit current) => {
    current.start(number)
    output.set_aside(current.batches[number].starts - 1)

    pressed = current.loads_in(number)
    rows = pressed.map(load => "{load.ticket}\t{load.weight}\t{load.grower}\n")
    io.save(batch_file(folder, number, "loads"), rows.join(""))
    variables(number, current.batches[number].kind, pressed)
  })

  (output, settings)
}

// Moves what an earlier try printed to a file of its own, so that it isn't taken for part of the
// next one's report. If the output is empty, a launcher that then died may have moved it already.
fn Output.set_aside(self, earlier_try: Int) {
  if @file.size() > 0 {
    kept = batch_file(@folder, @number, "output-{earlier_try}")
    io.copy_file(batch_file(@folder, @number, "output"), kept)
  }

  @file.resize(0)
  @file.sync()
}

fn variables(number: Int, kind: Kind, pressed: [Load]) -> List<exec.EnvVar> {
  weight = Thousandths.units(pressed.sum(load => load.weight.units))
  [
    exec.any_env("BATCH_NUMBER", "{number}"),
    exec.any_env("BATCH_KG", "{weight}"),
    exec.any_env("BATCH_VARIETY", kind.variety),
    exec.any_env("BATCH_ORGANIC", if kind.is_organic { "yes" } else { "no" }),
  ]
}

fn open_locked(folder: Mill, number: Int, name: Str, wait: Duration) -> io.File? {
  io.make_folders("{folder.top}/batches/{number}", durable: false)
  file = open_to_append(batch_file(folder, number, name))
  file.lock(wait) catch io.Error { reason: :busy, .. } { return none }
  file
}

// A command can also reach its streams by name, as /dev/stdout. Only if each write goes to the end
// can none land on an earlier one, and turn "oil 171.2" into "oil 17".
fn open_to_append(path: Path) -> io.File {
  match FileControl.open_append(:path(path), 0o666) {
    :ok(handle) => io.File.of(handle, path.display())
    :failed(reason) => fail io.error(path, reason)
  }
}

// Returns a copy of the open file that a child can be given, which shares its lock.
fn for_child(file: io.File) -> net.Conn {
  match Exec.from_file_at_end(file.handle) {
    :ok(stream) => stream
    :failed(reason) => fail file.error(reason)
  }
}

fn batch_file(folder: Mill, number: Int, name: Str) -> Path {
  "{folder.top}/batches/{number}/{name}"
}
