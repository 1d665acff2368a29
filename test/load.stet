// Times a busy service for twenty rounds, first in a System, and then in a runtime that stores the
// same actors itself and describes them in a Snapshot. It fails if the two free different actors,
// or if their answers aren't those that are recorded below.
import actorgc { Address, System }
import random
import actorgc/reasons { Fact }
import actorgc/snapshot { Activity, Snapshot }
import ./checks { Mismatch }

const rounds = 20
const door_count = 40
const router_count = 8
const default_actors = 1_000_000
const usage = "usage: load [both | system | snapshot] [ACTORS] [MESSAGES IN A BURST]"

// Digests of the right answers, with the default number of actors. They cover the order of the
// freed actors and of each explanation's facts, so a change that's only for speed has to leave them
// alone.
const system_digest: u64 = 0xb49e_7b42_040f_9499
const snapshot_digest: u64 = 0xe2ab_3bde_28cd_3db1

data Options { actors: Int = default_actors, burst: Int = 1000 }

// An actor has a serial number, and adds up the bodies of its messages.
data State { serial: u32, total: u32 = 0 }

// What the service needs of either runtime.
trait Runtime {
  type Id: Plain
  spawn(edit self, serial: u32, faces_outside: Bool) -> Self.Id
  learn(edit self, holder: Self.Id, target: Self.Id)
  forget(edit self, holder: Self.Id, target: Self.Id)
  send(edit self, recipient: Self.Id, body: Int, take addresses: List<Self.Id>)
  start(edit self, actor: Self.Id)

  // Has an actor handle its oldest message, and returns the first address in that.
  handle(edit self, actor: Self.Id) -> Self.Id?

  // Frees the useless actors, and explains those in `asked`.
  collect(edit self, asked: [Self.Id], edit report: Report)
}

type Report {
  times: Map<Text, Duration> = Map(),
  freed: Int = 0,
  freed_sum: Int = 0,  // This doesn't depend on the order, so both runtimes have the same one.
  facts: Int = 0,
  digest: u64 = 0,  // This covers every freed actor and every fact, in order.
}

fn Report.time_since(edit self, start: MonotonicTime, part: Str) -> ignorable MonotonicTime {
  now = Clock.monotonic()
  @times.get_or_insert(part, 0s) += now - start
  now
}

fn Report.mix(edit self, number: u32) { @digest = (@digest +% u64(number)) *% 0x100_0000_01b3 }

fn Report.add_freed(edit self, state: State) {
  @freed += 1
  @freed_sum += Int(state.serial) + state.total
  @mix(state.serial)
}

fn Report.add_facts<Id: Plain>(edit self, facts: [Fact<Id>], serial_of: fn(Id) -> u32) {
  @facts += facts.size
  for fact in facts {
    numbers: [u32; 3] = match fact {
      :faces_outside(actor) => [0, serial_of(actor), 0]
      :busy(actor) => [1, serial_of(actor), 0]
      :has_mail(actor) => [2, serial_of(actor), 0]
      :knows(holder, target, place) => [u32(3 + Int(place)), serial_of(holder), serial_of(target)]
    }

    for number in numbers { @mix(number) }
  }
}

type InSystem { system: System<State, Int> = System.new() }

InSystem is Runtime {
  Id = Address

  fn spawn(edit self, serial: u32, faces_outside: Bool) -> Address {
    @system.spawn(State { serial }, faces_outside) catch e { panic("{e}") }
  }

  fn learn(edit self, holder: Address, target: Address) {
    @system.learn(holder, target) catch e { panic("{e}") }
  }

  fn forget(edit self, holder: Address, target: Address) {
    @system.forget(holder, target) catch e { panic("{e}") }
  }

  fn send(edit self, recipient: Address, body: Int, take addresses: List<Address>) {
    @system.send(recipient, body, addresses) catch e { panic("{e}") }
  }

  fn start(edit self, actor: Address) {
    @system.start(actor) catch e { panic("{e}") }
  }

  fn handle(edit self, actor: Address) -> Address? {
    message = try (@system.receive(actor) catch e { panic("{e}") })
    if edit @system.state(actor) is some(state) { state.total += u32(message.body) }
    @system.finish(actor) catch e { panic("{e}") }
    message.addresses.first()
  }

  fn collect(edit self, asked: [Address], edit report: Report) {
    var now = Clock.monotonic()
    for freed in @system.collect() { report.add_freed(freed.state) }
    now = report.time_since(now, "collect")

    for actor in asked {
      facts = @system.explain(actor) else panic("a long-lived actor was freed")
      report.add_facts(facts, each => @system.state(each)?.serial else panic("it was freed"))
    }

    report.time_since(now, "explain")
  }
}

data Letter { body: Int, addresses: List<u32> }

type Stored {
  state: State,
  faces_outside: Bool = false,
  is_busy: Bool = false,
  is_vacant: Bool = false,
  known: Set<u32> = Set(),
  mail: List<Letter> = [],
}

// It reuses an actor's number, and until then describes it as an idle actor that knows nobody.
type OwnStore { actors: List<Stored> = [], vacancies: List<u32> = [] }

OwnStore is Runtime {
  Id = u32

  fn spawn(edit self, serial: u32, faces_outside: Bool) -> u32 {
    actor = Stored { state: State { serial }, faces_outside }
    number = @vacancies.pop() else u32(@actors.size)
    if number == @actors.size { @actors.push(actor) } else { @actors[number] = actor }
    number
  }

  fn learn(edit self, holder: u32, target: u32) { @actors[holder].known.add(target) }

  fn forget(edit self, holder: u32, target: u32) { @actors[holder].known.swap_remove(target) }

  fn send(edit self, recipient: u32, body: Int, take addresses: List<u32>) {
    @actors[recipient].mail.push(Letter { body, addresses })
  }

  fn start(edit self, actor: u32) { @actors[actor].is_busy = true }

  fn handle(edit self, actor: u32) -> u32? {
    edit stored = @actors[actor]
    if stored.mail.is_empty() { return none }
    letter = stored.mail.remove(0)
    if stored.mail.is_empty() { stored.mail = [] }
    stored.state.total += u32(letter.body)
    letter.addresses.first()
  }

  fn collect(edit self, asked: [u32], edit report: Report) {
    // The store's own lists are gathered first, so that reading them isn't charged to the package.
    var known = List<u32>(), outlines = List<Outline>(), letters = List<(u32, Letter)>()
    for number, actor in @actors {
      for target in actor.known { known.push(target) }
      outlines.push(Outline {
        end: known.size,
        is_busy: actor.is_busy,
        faces_outside: actor.faces_outside,
      })

      for letter in actor.mail { letters.push((u32(number), letter)) }
    }

    var now = Clock.monotonic()
    snapshot = describe(known, outlines, letters) catch e { panic("{e}") }
    now = report.time_since(now, "describe")
    verdict = snapshot.analyze() catch e { panic("{e}") }
    garbage = verdict.garbage()
    now = report.time_since(now, "analyze")

    for actor in asked {
      facts = verdict.explain(actor) else panic("a long-lived actor was freed")
      report.add_facts(facts, each => each)
    }

    report.time_since(now, "explain")
    for number in garbage {
      if @actors[number].is_vacant { continue }
      report.add_freed(@actors[number].state)
      @actors[number] = Stored { state: State { serial: 0 }, is_vacant: true }
      @vacancies.push(number)
    }
  }
}

// `end` is where the actor's addresses end, in a list of everyone's.
data Outline { end: Size, is_busy: Bool, faces_outside: Bool }

fn describe(known: [u32], outlines: [Outline], letters: [(u32, Letter)]) -> Snapshot {
  var snapshot = Snapshot.new(), start = 0
  for actor in outlines {
    activity: Activity = if actor.is_busy { :busy } else { :idle }
    snapshot.add_actor(known[start..actor.end], activity, actor.faces_outside)
    start = actor.end
  }

  for (recipient, letter) in letters { snapshot.add_message(recipient, letter.addresses) }
  snapshot
}

// Members are the actors that the outside can reach: first the doors, then the routers, and then
// the rest. Reporters know members but no member knows them, so they come in teams of five, whose
// leader is busy and knows the other four.
type Service<R: Runtime> {
  runtime: R,
  options: Options,
  rng: random.Rng = random.new(1),
  spawned: u32 = 0,
  members: List<R.Id> = [],
  reporters: List<R.Id> = [],
  backlog: Deque<Delivery<R.Id>> = Deque(),
  acquaintances: Deque<(R.Id, R.Id)> = Deque(),  // Members and the workers that they've met.
}

data Job<Id> { employer: Id, worker: Id }

// A queued message. The recipient of an introduction learns its first address.
data Delivery<Id> { recipient: Id, is_introduction: Bool = false }

fn Service.spawn(edit self, faces_outside: Bool = false) -> R.Id {
  @spawned += 1
  @runtime.spawn(@spawned, faces_outside)
}

fn Service.any_member(edit self) -> R.Id { @members[@rng.below(@members.size)] }

fn Service.any_router(edit self) -> R.Id { @members[door_count + @rng.below(router_count)] }

fn Service.any_reporter(edit self) -> R.Id { @reporters[@rng.below(@reporters.size)] }

fn Service.set_up(edit self) {
  for number in 0..@options.actors / 10 * 9 { @members.push(@spawn(number < door_count)) }

  // They form a tree, with some more addresses at random. It's shuffled, or a search from the doors
  // would meet them in the order that they're stored.
  @rng.shuffle(edit @members[door_count + router_count..])
  for number in 0..@members.size {
    member = @members[number]
    if number >= door_count { @runtime.learn(@members[(number - door_count) / 2], member) }
    for _ in 0..@rng.below(3) { @runtime.learn(member, @any_member()) }
  }

  for _ in 0..@options.actors / 5 { @runtime.learn(@any_router(), @any_member()) }

  for _ in 0..@options.actors / 50 {
    leader = @spawn()
    @runtime.start(leader)
    for _ in 0..4 {
      reporter = @spawn()
      @runtime.learn(leader, reporter)
      for _ in 0..=@rng.below(2) { @runtime.learn(reporter, @any_member()) }
      @reporters.push(reporter)
    }
  }
}

// A few workers form cliques that nobody else knows. The rest are each known to an employer.
fn Service.hire(edit self) -> List<Job<R.Id>> {
  count = @options.actors / 5
  for _ in 0..count / 80 {
    clique = [@spawn(), @spawn(), @spawn(), @spawn()]
    for i in 0..4 { @runtime.learn(clique[i], clique[(i + 1) % 4]) }
    @runtime.start(clique[0])
    @runtime.send(clique[2], 1, [clique[1]])
  }

  List.filled_by(count - count / 80 * 4, _ => {
    employer = if @rng.below(4) == 0 { @any_router() } else { @any_member() }
    worker = @spawn()
    @runtime.learn(employer, worker)
    @runtime.learn(worker, employer)
    Job { employer, worker }
  })
}

fn Service.send_one(edit self, recipient: R.Id) {
  addresses: List<R.Id> = match @rng.below(3) {
    0 => []
    1 => [@any_member()]
    else => [@any_member(), @any_member()]
  }

  @runtime.send(recipient, @rng.below(100), addresses)
  @backlog.push_back(Delivery { recipient })
}

fn Service.introduce(edit self, worker: R.Id) {
  recipient = @any_member()
  @runtime.send(recipient, 0, [worker])
  @backlog.push_back(Delivery { recipient, is_introduction: true })
}

fn Service.forget_all_but(edit self, count: Int) {
  while @acquaintances.size > count and @acquaintances.pop_front() is some((member, worker)) {
    @runtime.forget(member, worker)
  }
}

// Handles the queued messages, in the order that they were sent.
fn Service.drain(edit self) {
  while @backlog.pop_front() is some(delivery) {
    carried = @runtime.handle(delivery.recipient)
    if delivery.is_introduction and carried is some(worker) {
      @runtime.learn(delivery.recipient, worker)
      @acquaintances.push_back((delivery.recipient, worker))
      @forget_all_but(@options.actors / 50)
    }
  }
}

fn Service.chatter(edit self, jobs: [Job<R.Id>]) {
  for _ in 0..@options.actors {
    match @rng.below(20) {
      0 => @send_one(@any_router())
      1 => @send_one(@any_reporter())
      2..=3 => @introduce(jobs[@rng.below(jobs.size)].worker)
      4..=7 => @send_one(jobs[@rng.below(jobs.size)].worker)
      else => @send_one(@any_member())
    }

    if @backlog.size >= @options.burst { @drain() }
  }

  @drain()
}

fn Service.run(edit self) -> Report {
  var report = Report {}, now = Clock.monotonic()
  @set_up()
  report.time_since(now, "set up")
  for _ in 0..rounds {
    now = Clock.monotonic()
    jobs = @hire()
    now = report.time_since(now, "spawn")

    // The last few messages are left for the next round.
    @chatter(jobs)
    for _ in 0..@options.actors / 50 { @send_one(@any_member()) }
    now = report.time_since(now, "messages")

    @forget_all_but(0)
    for job in jobs { @runtime.forget(job.employer, job.worker) }
    report.time_since(now, "forget")

    asked = List.filled_by(1000, i => if i % 10 == 0 { @any_reporter() } else { @any_member() })
    @runtime.collect(asked, edit report)
  }

  report
}

// Runs the service, and prints the times of the `parts` that the package is responsible for.
fn measure<R: Runtime>(take runtime: R, options: Options, title: Str, parts: [Str]) -> Report {
  var service = Service { runtime, options }, total = 0s
  report = service.run()
  Console.print("{title}: {report.freed} freed, {report.facts} facts, {report.digest.hex(16)}")
  for part in parts {
    time = report.times.get(part) else panic("{part} wasn't timed")
    total += time
    Console.print("  {part.pad_end(10)}{"{time.ms()} ms".pad_start(10)}")
  }

  Console.print("  {"in all".pad_end(10)}{"{total.ms()} ms".pad_start(10)}")
  report
}

fn checked(take report: Report, options: Options, digest: u64) -> Report {
  if options.actors == default_actors and report.digest != digest {
    fail Mismatch { what: "an answer has changed" }
  }

  report
}

fn in_system(options: Options) -> Report {
  parts = ["set up", "spawn", "messages", "forget", "collect", "explain"]
  checked(measure(InSystem {}, options, "System", parts), options, system_digest)
}

fn in_snapshots(options: Options) -> Report {
  parts = ["describe", "analyze", "explain"]
  checked(measure(OwnStore {}, options, "Snapshot", parts), options, snapshot_digest)
}

fn number_at(args: [Text], at: Int, least: Int) -> Int? {
  arg = try args.get(at)
  number = arg.to_int() else fail Mismatch { what: usage }
  if number < least { fail Mismatch { what: usage } }
  number
}

fn main() {
  args = Env.args().map(arg => "{arg}")
  var options = Options {}
  options.actors = number_at(args, 1, 100) else options.actors
  options.burst = number_at(args, 2, 1) else options.burst
  match args.first() else "both" {
    "system" => _ = in_system(options)
    "snapshot" => _ = in_snapshots(options)
    "both" => {
      (first, second) = (in_system(options), in_snapshots(options))
      if (first.freed, first.freed_sum) != (second.freed, second.freed_sum) {
        fail Mismatch { what: "the two runtimes freed different actors" }
      }
    }
    else => fail Mismatch { what: usage }
  }
}
