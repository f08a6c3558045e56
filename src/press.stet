// Makes the pages of a long output on the other cores, while this one writes them in order.
import cores
import tasks
import ./page { Page }

// At most this many pages are in memory at once.
const window = 12

const changed = tasks.Notify.new()

pub type Job = make(Int, Page) | stop

// Page i waits in finished[i % window], and the buffers that have been written are used again.
pub type Pages {
  count: Int = 0,
  started: Int = 0,
  taken: Int = 0,
  finished: List<Page?> = List.filled(window, none),
  spare: List<Page> = [],
}

fn Pages.new() -> Pages { Pages {} }

fn Pages.begin(edit self, count: Int) { self = Pages { count } }

fn Pages.start(edit self) -> Job? {
  if @started >= @count { return :stop }
  if @started >= @taken + window { return none }
  @started += 1
  :make(@started - 1, @spare.pop() else Page.new())
}

fn Pages.finish(edit self, index: Int, take made: Page) {
  @finished[index % window] = made
  if index == @taken { changed.wake_all() }
}

fn Pages.next(edit self) -> Page? {
  ready = try @finished[@taken % window].take()
  @taken += 1
  ready
}

// Waking a core takes the writer's time, so that's left until there's room for several pages.
fn Pages.recycle(edit self, take written: Page) {
  @spare.push(written)
  if @started < @count and @started - @taken <= window / 2 { changed.wake_all() }
}

fn Pages.stop(edit self) {
  @count = @started
  changed.wake_all()
}

pub locked port Press = Pages { begin, start, finish, next, recycle, stop }

default Press = Pages.new()

// Has `make` fill each of the pages 0..count, while `write` takes them by calling `pass_on`.
pub fn run<E: Copy>(count: Int, make: pure fn(Int, edit Page), write: concurrent fn() fails E) {
  Press.begin(count)
  if count <= window {
    make_pages(make)
    return write()
  }

  cores.each(max(cores.count(), 2), core => {
    if core > 0 { return make_pages(make) }
    write()
    Press.stop()
  })
}

fn make_pages(make: pure fn(Int, edit Page)) {
  while take changed.wait_for_item(() => Press.start()) is :ok(:make(index, buffer)) {
    var output = buffer
    output.clear()
    make(index, edit output)
    Press.finish(index, output)
  }
}

// Passes `add` the next `count` pages.
pub fn pass_on<E>(count: Int, add: fn([u8]) fails E) {
  for _ in 0..count {
    :ok(ready) =
      take changed.wait_for_item(() => Press.next()) else panic("nothing cancels the writer")
    add(ready.text())
    Press.recycle(ready)
  }
}
