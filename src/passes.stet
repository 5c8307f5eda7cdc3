// Runs the passes of one move, and times them.
import io
import ./forecast { Measurement, Rates }
import ./holds { Hold, Target }
import ./journal
import ./last_check { Difference, first_difference }
import ./ledger { Ledger }
import ./mirror { Mirror, Plan, size_text }
import ./processes { ProcessId }
import ./ram_disks
import ./site { Refusal, Site, make_private_folder }
import ./tree { Tree }

// How much work a crash can cost.
const checkpoint_interval = 1m

// The switch saves the journal, publishes the copy and syncs the link. Each takes about as long as
// saving the journal, which a pass can time.
const saves_in_a_switch = 3

pub type Passes {
  pub readonly site: Site,
  pub readonly writer: ProcessId,
  pub readonly mirror: Mirror,
  ram_devices: Set<Int>,
  rates: Rates = Rates.new(),
  pub readonly count: Int = 0,
  last_scan: MonotonicTime? = none,  // when the scan began that the copy was last brought up to
  next_checkpoint: MonotonicTime = MonotonicTime.distant_past(),
  switch_time: Duration = 0s,
  check_time: Duration = 0s,
}

// The first half of a pass, which only reads.
pub type Look {
  pub readonly source: Tree,
  pub readonly holds: List<Hold>,
  pub readonly plan: Plan,
  pub readonly has_files_in_ram: Bool,
  pub readonly top: io.Folder,
  began: MonotonicTime,
  took: Duration,
}

// The work to do, as the forecast counts it.
pub fn Look.bytes(self) -> Size { @plan.new_bytes + @plan.reread_bytes }

pub fn Passes.open(site: Site, writer: ProcessId) -> Passes {
  // A run that was killed may have left changes that look done, and aren't on the disk yet.
  claim before Mirror.open(path, _) { io.sync_tree(path) returned _ }

  make_private_folder(site.workspace())
  io.sync_tree(site.workspace())
  Passes {
    site,
    writer,
    mirror: Mirror.open(site.workspace(), ledger_to_resume(site)),
    ram_devices: ram_disks.find(),
  }
}

// Without a ledger, everything is copied again, which is slow but safe.
fn ledger_to_resume(site: Site) -> Ledger {
  Ledger.read(ledger.path_in(site.state_folder())) else {
    Log.line("the ledger is damaged, so everything will be copied again")
    Ledger {}
  }
}

// Runs a pass while the writer works. `preview` sees what it's about to copy.
pub fn Passes.run(edit self, preview: fn(Look) fails io.Error) -> Look {
  began = Clock.monotonic()
  journal.write(@site, @writer, :copying)
  @switch_time = (Clock.monotonic() - began) * saves_in_a_switch

  // The destination is scanned afresh, so a pass also mends what anything else has done to it.
  @mirror = Mirror.open(@site.workspace(), @mirror.ledger())
  shelved = @mirror.workspace.shelved_names()
  look = @look()
  @check_copyable(look.source)
  if @count == 0 { @mirror.discard_strays(look.source) }
  preview(look)
  _ = @catch_up(look, checkpoint_interval)

  // A scan can miss a folder that's being moved, so it takes two to show that something is gone.
  @mirror.discard(shelved)
  if Clock.monotonic() >= @next_checkpoint { @save_ledger() }
  look
}

pub fn Passes.save_ledger(edit self) {
  @mirror.ledger().save_in(@site.state_folder())
  @next_checkpoint = Clock.monotonic() + checkpoint_interval
}

fn Passes.check_copyable(self, source: Tree) {
  if source.nodes.has(@mirror.workspace.image.top) {
    fail Refusal { reason: "the destination is inside the tree, by way of a mount" }
  }

  specials = source.paths_where(node => node.id.kind is not :file | :folder | :link | :pipe)
  if specials.first() is some(path) {
    fail Refusal { reason: "{path} is a socket or a device, which can't be copied" }
  }
}

pub fn Passes.look(edit self) -> Look {
  // It has a fresh scan, and all the holds that were found after it.
  claim if succeeds {
    last tree.scan returned source
      and identical(source, result.source)
      and last holds.survey(@writer, _) returned found
      and identical(found, result.holds)
  }

  claim before holds.survey(_, _) { tree.scan returned _ }

  (began, date) = (Clock.monotonic(), Clock.now())
  top = io.Folder.open_to_read(@site.tree)
  source = tree.scan(top)
  found = holds.survey(@writer, Target { path: @site.tree.display(), scan: source })
  in_ram = Set.of(
    source.nodes.filter_map((id, _) => if id.kind == :file and @ram_devices.has(id.device) {
      id
    } else {
      none
    })
  )
  var being_written = holds.being_written(found)
  being_written.add_all(in_ram)
  plan = @mirror.plan(source, date, being_written)
  Look {
    source,
    holds: found,
    plan,
    has_files_in_ram: not in_ram.is_empty(),
    top,
    began,
    took: Clock.monotonic() - began,
  }
}

// The second half of a pass. Returns none if the copy is now durable and complete as of the look.
pub fn Passes.catch_up(edit self, look: Look, checkpoint_every: Duration) -> Difference? {
  claim if succeeds { last first_difference returned found and found == result }

  claim before first_difference(source, _, _) {
    identical(source, look.source) and Mirror.apply returned _
  }

  // The forecast learns of all the work, and of the time between the two scans in which it arose.
  claim before Rates.record(_, measured) {
    measured.new_bytes == look.plan.new_bytes
      and measured.reread_bytes == look.plan.reread_bytes
      and measured.window == (old @last_scan).map(scan => look.began - scan)
  }

  // The copy rate comes from the work that was done, which may be less.
  claim before Rates.record(_, measured) {
    last Mirror.apply returned done and measured.copied_bytes == done
  }

  claim if succeeds { Rates.record called and @last_scan == look.began }

  began = Clock.monotonic()
  copied_bytes = @mirror.apply(
    look.top,
    look.source,
    look.plan,
    checkpoint_every,
    (durable, copied) => {
      durable.save_in(@site.state_folder())
      Console.line("  {size_text(copied)} copied so far")
    },
  )

  copied_at = Clock.monotonic()
  difference = first_difference(look.source, @mirror.workspace.image, @mirror.replicas)
  @check_time = Clock.monotonic() - copied_at
  @rates.record(Measurement {
    new_bytes: look.plan.new_bytes,
    reread_bytes: look.plan.reread_bytes,
    window: @last_scan.map(last => look.began - last),
    copied_bytes,
    copy_time: copied_at - began,
    overhead: look.took + @check_time + @switch_time,
  })

  @last_scan = look.began
  @count += 1
  difference
}

// How long a pause that began now would take.
pub fn Passes.expected_pause(self) -> Duration? {
  @rates.expected_pause(Clock.monotonic() - try @last_scan)
}

// How long the rest of a pause would take, now that its scan has shown what there is to copy.
pub fn Passes.expected_rest(self, look: Look) -> Duration? {
  @check_time + @switch_time + try @rates.time_to_copy(look.bytes())
}
