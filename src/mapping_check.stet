// The *check* is a comment that ties a saved mesh to its mapping. It says nothing about the mesh
// itself, so that can still be edited.
import parallel
import splitmix { mix }
import ./mapping { Mapping }

const prefix = "# mapping check: "
const digit_count = 16
const line_size = prefix.size + digit_count + 1

// Whether a whole line, which begins at `start`, has the form of a check.
spec fn has_form_at(comments: [u8], start: Int) -> Bool {
  0 <= start <= comments.size - line_size
    and (start == 0 or comments[start - 1] == '\n')
    and comments[start..start + prefix.size] == prefix.bytes
    and (every at in start + prefix.size..start + line_size - 1 {
      '0' <= comments[at] <= '9' or 'a' <= comments[at] <= 'f'
    })
    and comments[start + line_size - 1] == '\n'
}

// Where the first such line begins, which is the check.
spec fn start_in(comments: [u8]) -> Int? {
  range_list(0, comments.size).find_where(start => has_form_at(comments, start))
}

// Whether the comments have no check, or else have this mapping's.
pub spec fn fits(comments: [u8], mapping: Mapping) -> Bool {
  if start_in(comments) is some(start) { comments[start..start + line_size] == line_for(mapping) }
}

pub spec fn without(comments: [u8]) -> [u8] {
  start = start_in(comments) else return comments
  comments[..start] + comments[start + line_size..]
}

// The line that's added is the one that's found and left out, whatever the other comments are.
pub proof fn added_line_is_the_check(comments: [u8], saved: Mapping, given: Mapping) {
  claim without(line_for(saved) + comments) == comments
  claim fits(line_for(saved) + comments, given) == (line_for(given) == line_for(saved))
}

pub fn line_for(mapping: Mapping) -> List<u8> {
  claim result.size == line_size and has_form_at(result, 0)

  "{prefix}{digest(mapping).hex(digit_count)}\n".into_bytes()
}

// Adds up a hash of each pair, so it doesn't matter how they're split among the cores. Saved
// folders hold these digits, and would be refused if the formula changed.
fn digest(mapping: Mapping) -> u64 {
  parallel.fold(
    mapping.size(),
    64,
    u64(0),
    (edit sum, position) => {
      old_number = u64(mapping.before.number(position))
      sum = sum +% mix(mix(old_number) +% u64(mapping.new_number(position)))
    },
    (edit sum, take later) => { sum = sum +% later },
  )
}

// The check goes first, since an earlier run's may be among the comments.
pub fn add(edit comments: List<u8>, mapping: Mapping) {
  comments.replace_range(0, 0, line_for(mapping))
}

// Removes the first comment that has the form of a check, and returns it.
pub fn remove(edit comments: List<u8>) -> List<u8>? {
  start = try find(comments)
  line = copy comments[start..start + line_size]
  comments.remove_range(start, start + line_size)
  line
}

fn find(comments: [u8]) -> Int? {
  claim result == start_in(comments)

  var start = 0
  while not begins_with_check(comments[start..]) {
    invariant start <= comments.size and (start == 0 or comments[start - 1] == '\n')
    invariant every earlier in 0..start { not has_form_at(comments, earlier) }

    start += (try comments[start..].find('\n')) + 1
  }

  start
}

fn begins_with_check(text: [u8]) -> Bool {
  text.get(line_size - 1) == '\n'
    and text.starts_with(prefix)
    and text[prefix.size..line_size - 1].all(byte => byte is '0'..='9' | 'a'..='f')
}
