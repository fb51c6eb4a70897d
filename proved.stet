// Laws about several calls. This file is only here for its proofs.
import ./windowfind { Finder, Hit, WindowId }

pub type Change =
  | open(Text, Text)
  | close(WindowId)
  | set_title(WindowId, Text)
  | set_body(WindowId, Text)
  | edit_body(WindowId, Int, Int, Text)

// A closed window never comes back, whatever happens next.
pub fn search_after_close(
  edit finder: Finder,
  closed: WindowId,
  changes: [Change],
  typed: Str,
) -> List<Hit> {
  claim if succeeds {
    not finder.is_open(closed) and every hit in result { hit.window != closed }
  }

  finder.close(closed)
  for change in changes {
    invariant finder.has_issued(closed) and not finder.is_open(closed)

    apply(edit finder, change) catch _ { continue }
  }

  finder.search(typed)
}

fn apply(edit finder: Finder, change: Change) {
  match change {
    :open(title, body) => _ = finder.open(title, body)
    :close(id) => finder.close(id)
    :set_title(id, title) => finder.set_title(id, title)
    :set_body(id, body) => finder.set_body(id, body)
    :edit_body(id, start, end, text) => finder.edit_body(id, start, end, text)
  }
}
