// Places that correspond in a text and in the copy that's searched. An edit shifts all those after
// it. As in a Buffer, that's quick near either end, since it may be the earlier ones that move.

pub spec data Landmark { original: Int, searched: Int }

// A number of bytes in each of the two texts.
pub data Offset { original: Int = 0, searched: Int = 0 }

// The landmarks are those `stored` after the margin, with `shift` added to each.
pub type Landmarks { stored: List<Offset> = [], margin: Size = 0, shift: Offset = Offset {} }
  claim @margin <= @stored.size

pub spec fn Landmarks.all(self) -> [Landmark] {
  opaque

  claim result.size == @stored.size - @margin and every number in 0..result.size {
    result[number].original == @stored[@margin + number].original + @shift.original
      and result[number].searched == @stored[@margin + number].searched + @shift.searched
  }

  @stored[@margin..].map(at => Landmark {
    original: at.original + @shift.original,
    searched: at.searched + @shift.searched,
  })
}

pub spec fn is_moved(after: [Landmark], before: [Landmark], original: Int, searched: Int) -> Bool {
  after.size == before.size and every number in 0..before.size {
    after[number].original == before[number].original + original
      and after[number].searched == before[number].searched + searched
  }
}

pub fn Landmarks.new() -> Landmarks {
  claim result.all() == []

  Landmarks {}
}

pub inline fn Landmarks.count(self) -> Size {
  claim result == @all().size

  @stored.size - @margin
}

pub inline fn Landmarks.get(self, number: Int) -> Offset {
  proved require 0 <= number < @all().size
  claim result.original == @all()[number].original and result.searched == @all()[number].searched

  @stored[@margin + number].plus(@shift)
}

pub fn Landmarks.push(edit self, at: Offset) {
  claim @all() == (old self).all() + [Landmark { original: at.original, searched: at.searched }]

  @stored.push(at.minus(@shift))
}

pub fn Landmarks.move_by(edit self, offset: Offset) {
  claim is_moved(@all(), (old self).all(), offset.original, offset.searched)

  @shift = @shift.plus(offset)
}

// Replaces the landmarks first..last, and moves the later ones by `growth`.
pub fn Landmarks.replace_range(edit self, first: Int, last: Int, added: Landmarks, growth: Offset) {
  spec before = (old self).all()
  spec after_added = first + added.all().size

  proved require 0 <= first <= last <= @all().size
  claim @all().size == after_added + before.size - last
  claim @all()[..first] == before[..first] and @all()[first..after_added] == added.all()
  claim is_moved(@all()[after_added..], before[last..], growth.original, growth.searched)

  // The earlier ones take longer to move, since they're copied out and back.
  if 4 * first < @count() - last {
    var front = @relative_to(@shift.plus(growth), first)
    @shift = @shift.plus(growth)
    front.append(added.relative_to(@shift, added.count()))
    @replace_front(last, front)
  } else {
    move_all(edit @stored[@margin + last..], growth)
    @stored.replace_range(@margin + first, @margin + last, added.relative_to(@shift, added.count()))
  }
}

// Returns the first `count` landmarks as they'd be stored with another shift.
fn Landmarks.relative_to(self, shift: Offset, count: Size) -> List<Offset> {
  proved require count <= @all().size
  claim result.size == count and every number in 0..count {
    result[number].original + shift.original == @all()[number].original
      and result[number].searched + shift.searched == @all()[number].searched
  }

  List.filled_by(count, number => @get(number).minus(shift))
}

// Replaces the first `count` that are stored, without moving the others if the margin has room.
fn Landmarks.replace_front(edit self, count: Size, take front: List<Offset>) {
  proved require count <= @stored.size - @margin
  claim @stored[@margin..] == old front + (old @stored)[old @margin + count..]
  claim @shift == old @shift

  var end = @margin + count
  if front.size > end {
    room = front.size - end + @stored.size / 256
    @stored.replace_range(0, 0, List.filled(room, Offset {}))
    end += room
  }

  @margin = end - front.size
  @stored.replace_range(@margin, end, front)
}

fn move_all(edit stored: [Offset], growth: Offset) {
  claim stored.size == old stored.size and every number in 0..stored.size {
    stored[number].original == (old stored)[number].original + growth.original
      and stored[number].searched == (old stored)[number].searched + growth.searched
  }

  for edit at in stored { at = at.plus(growth) }
}

inline fn Offset.plus(self, other: Offset) -> Offset {
  Offset { original: @original + other.original, searched: @searched + other.searched }
}

inline fn Offset.minus(self, other: Offset) -> Offset {
  Offset { original: @original - other.original, searched: @searched - other.searched }
}
