// Which joints the figure has, and which of them are joined by bones.
import ./table_file { Mistake, Row }

// `parent` and `child` are positions in the skeleton's joints. `name` is as the bone's `line` in
// the bones file has it, which may be with the child first.
pub data Bone { parent: Size, child: Size, name: Text, line: Int }

// The bones form a tree. Joint 0 is its root, and bone i leads to joint i + 1 from an earlier
// joint, so a pose can be built by following the bones in order.
pub type Skeleton { pub readonly joints: List<Text>, pub readonly bones: List<Bone> }
  claim @joints.size == @bones.size + 1
  claim every i, bone in @bones { bone.parent <= i and bone.child == i + 1 }

// A line of the bones file.
type Link { line: Int, one: Text, other: Text }

fn Link.of(row: Row) -> Link {
  [one, other] = row.cells else fail row.mistake("expected two joints, as in hip,knee")
  if one.is_empty() or other.is_empty() { fail row.mistake("a joint has no name") }
  if one == other { fail row.mistake("a bone needs two different joints") }
  Link { line: row.line, one, other }
}

// Adds a bone that has at least one end in the skeleton already.
fn Skeleton.attach(edit self, link: Link) {
  (parent, name) = match (@joints.find(link.one), @joints.find(link.other)) {
    (some(known), none) => (known, link.other)
    (none, some(known)) => (known, link.one)
    (some(_), some(_)) => fail Mistake {
      line: link.line,
      message: "{link.one} and {link.other} are already connected, and bones can't form a ring",
    }
    (none, none) => fail Mistake {
      line: link.line,
      message: "no bones connect {link.one} to {@joints[0]}",
    }
  }

  @bones.push(Bone {
    parent,
    child: @joints.size,
    name: "{link.one},{link.other}",
    line: link.line,
  })

  @joints.push(name)
}

// Reads one bone from each line, such as "hip,knee". Lines, and a line's two ends, can come in any
// order.
pub fn parse(text: Str) -> Skeleton {
  var links = List<Link>()
  for row in table_file.rows(text) { links.push(Link.of(row)) }
  first = links.first() else fail Mistake { line: none, message: "there are no bones" }

  var skeleton = Skeleton { joints: [first.one], bones: [] }
  while not links.is_empty() {
    // If no link touches the skeleton, `attach` reports the first of them.
    next =
      links.find_where(link => skeleton.joints.has(link.one) or skeleton.joints.has(link.other))
    skeleton.attach(links.remove(next else 0))
  }

  skeleton
}

// Whether the joint ends a limb, as a hoof or the tip of a tail does.
pub fn Skeleton.is_tip(self, joint: Int) -> Bool {
  @bones.count(bone => bone.parent == joint or bone.child == joint) == 1
}
