// Shares each wide layer of a sweep among the cores.
//
// Waking a core can take as long as a layer does, so a parallel loop for each one gains little.
// Here a helper has its own thread, and watches for its next errand a while before it sleeps.
import cores
import tasks
import ./graph { Graph }
import ./scout { Errand, Scout, Stamp }

// `shared_size` is the smallest layer that's worth sharing, and `patience` is how many times a
// thread looks for an errand before it sleeps, which takes about a millisecond.
pub data Plan { helpers: Size, shared_size: Size = 1000, patience: Size = 50_000 }

const max_helpers = 3

pub fn Plan.for_machine() -> Plan { Plan { helpers: min(cores.count() - 1, max_helpers) } }

// Each helper gets its errands at one post, and brings them back to another.
const post_count = 2 * max_helpers

fn inbox(helper: Int) -> Int { 2 * helper }
fn outbox(helper: Int) -> Int { 2 * helper + 1 }

// A layer's first part is the leader's own, and each of the others goes to a helper.
fn helper_for(part: Int) -> Int? {
  if part > 0 { part - 1 } else { none }
}

// Putting none closes a post.
pub port Posts {
  put(post: Int, take errand: Errand?)
  is_empty(post: Int) -> Bool
  remove(post: Int, will_sleep: Bool) -> Mail?
}

pub data Mail { errand: Errand? }

locked type Post { mail: Mail? = none, has_sleeper: Bool = false }

const delivered = tasks.Notify.new()

Post is Posts {
  fn put(edit self, post: Int, take errand: Errand?) {
    @mail = Mail { errand }
    if replace(edit @has_sleeper, false) { delivered.derive(post).wake_all() }
  }

  fn is_empty(self, _post: Int) -> Bool { @mail is none }

  fn remove(edit self, _post: Int, will_sleep: Bool) -> Mail? {
    if will_sleep { @has_sleeper = @mail is none }
    @mail.take()
  }
}

fn receive(post: Int, patience: Size) -> Errand? {
  for _ in 0..patience {
    if not Posts.is_empty(post) and take Posts.remove(post, false) is some(mail) {
      return take mail.errand
    }
  }

  :ok(mail) = take delivered.derive(post).wait_for_item(() => Posts.remove(post, true))
    else panic("nothing cancels a search")
  take mail.errand
}

pub locked port Helpers = cores.Crew<Int>

default Helpers = cores.Crew<Int>.new()
default Posts = List.filled_by(post_count, _ => Post {})

// The leader's side. The helpers are started at the first wide layer, and have an errand each.
pub type Party {
  plan: Plan,
  scout: Scout,
  errands: List<Errand> = [Errand.new()],
  is_started: Bool = false,
  last_stamp: Stamp = Stamp.new(),
}

pub fn Party.new(graph: Graph, plan: Plan) -> Party { Party { plan, scout: Scout.new(graph) } }

// Runs `work`, whose one Party can then start helpers. Without this, a Party does all the work.
pub fn with_helpers<R: Copy + Owned>(graph: Graph, plan: Plan, work: concurrent fn() -> R) -> R {
  for post in 0..post_count { _ = Posts.remove(post, false) }
  cores.with_threads(
    Helpers,
    () => {
      result = work()
      for helper in 0..plan.helpers { Posts.put(inbox(helper), none) }
      result
    },
    helper => help(graph, helper, plan.patience),
  )
}

fn help(graph: Graph, helper: Int, patience: Size) {
  var scout = Scout.new(graph)
  loop {
    var errand = receive(inbox(helper), patience) else return
    scout.explore(graph, edit errand)
    Posts.put(outbox(helper), errand)
  }
}

// Says that no later sweep is in the same piece as an earlier one.
pub fn Party.leave_piece(edit self) { @last_stamp.leave_piece() }

pub fn Party.next_stamp(edit self) -> Stamp {
  @last_stamp.advance()
  @last_stamp
}

// Hands out the layer that begins at the index `first` of a sweep, and returns in how many parts.
// Each of them has to be collected, in order.
pub fn Party.send(edit self, layer: [u32], first: Int, stamp: Stamp) -> Int {
  is_wide = layer.size >= @plan.shared_size
  if is_wide and not replace(edit @is_started, true) {
    while @errands.size <= @plan.helpers and Helpers.start(@errands.size - 1) {
      @errands.push(Errand.new())
    }
  }

  count = if is_wide { @errands.size } else { 1 }
  for part in reverse 0..count {
    from = part * layer.size / count
    @errands[part].set(layer[from..(part + 1) * layer.size / count], first + from, stamp)
    if helper_for(part) is some(helper) {
      Posts.put(inbox(helper), replace(edit @errands[part], Errand.new()))
    }
  }

  count
}

pub fn Party.collect(edit self, graph: Graph, part: Int) -> edit Errand {
  edit errand = @errands[part]
  if helper_for(part) is some(helper) {
    // If the helper hasn't begun, as when it's asleep or has no core, the errand is taken back.
    unclaimed = Posts.remove(inbox(helper), false)
    is_done = unclaimed is none
    errand = (if take unclaimed is some(mail) {
      take mail.errand
    } else {
      receive(outbox(helper), @plan.patience)
    }) else panic("only the leader closes a post")

    if is_done { return errand }
  }

  @scout.explore(graph, edit errand)
  errand
}
