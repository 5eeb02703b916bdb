// Checks all of a file's links, including those that the root doesn't lead to. octree.stet's search
// can't see those, so it calls this before it blames a node for being unreachable.
import ./fault { Fault, Problem }
import ./model_file { ModelFile, parent_of_link }
import ./node_rules { has_link_fault, holder, is_chain, is_loop }

pub fn check_all(file: ModelFile) {
  claim never panics
  claim terminates
  claim if succeeds { node_rules.has_sound_links(file) }
  claim if fails fault { has_link_fault(file, fault) }

  check_for_loops(file, incoming_links(file))
}

// Returns the link that leads to each node, if there is one.
fn incoming_links(file: ModelFile) -> List<u32?> {
  claim never panics
  claim terminates
  claim if succeeds { lists_links(file, result, file.link_count()) }
  claim if fails fault { has_link_fault(file, fault) }

  var incoming = List<u32?>.filled(file.node_count(), none)
  for link in 0..file.link_count() {
    invariant lists_links(file, incoming, link)

    node = file.linked_node(link)
    if incoming[node] is some(first) {
      problem = Problem.shared_node(file.target(link), file.link_offset(first))
      fail Fault { at: file.link_offset(link), problem }
    }

    incoming[node] = u32(link)
  }

  incoming
}

// Climbs from each parent to the one that links to it, and so on. A climb that comes back to its
// own trail has found a loop. One that meets an earlier trail can stop, so no parent is climbed
// twice.
fn check_for_loops(file: ModelFile, incoming: [u32?]) {
  proved require lists_links(file, incoming, file.link_count())
  claim never panics
  claim terminates
  claim if succeeds {
    every links: [Int] { not is_loop(file, links) }
  }

  claim if fails fault { has_link_fault(file, fault) }

  var climbed_from = List<u32?>.filled(file.parent_count, none)
  for start in 0..file.parent_count {
    invariant every parent, from in climbed_from {
      if from is some(earlier) {
        earlier < start and not is_on_loop(file, parent)
      } else {
        parent >= start
      }
    }

    climb(file, incoming, u32(start), edit climbed_from)
  }

  prove every links: [Int] { not is_loop(file, links) } by {
    if is_loop(file, links) { prove is_on_loop(file, holder(links[0])) }
  }
}

// Marks each parent that the climb passes with `start`, and fails if it comes back to one of them.
fn climb(file: ModelFile, incoming: [u32?], start: u32, edit climbed_from: List<u32?>) {
  proved require lists_links(file, incoming, file.link_count())
  proved require start < climbed_from.size == file.parent_count
  proved require every parent, from in climbed_from {
    if from is some(earlier) { earlier < start and not is_on_loop(file, parent) }
  }

  claim never panics
  claim terminates
  claim if fails fault { has_link_fault(file, fault) }
  claim climbed_from.size == file.parent_count
  claim if succeeds {
    every parent, from in climbed_from {
      if from is some(earlier) {
        earlier <= start and not is_on_loop(file, parent)
      } else {
        parent != start and (old climbed_from)[parent] is none
      }
    }
  }

  var parent = Int(start)
  spec var trail: [Int] = []  // The chain of links from `parent` down to `start`.
  while climbed_from[parent] is none {
    decreases climbed_from.count(from => from is none)
    invariant parent == start or climbed_from[start] is not none
    invariant is_chain(file, trail)
    invariant trail.size + climbed_from.count(from => from is none) <= file.parent_count
    invariant trail.size == 0 or (trail[0] >= 1 and holder(trail[0]) == parent)
    invariant every node, from in climbed_from { from == (old climbed_from)[node] or from == start }

    invariant every node, from in climbed_from {
      if from == start {
        incoming[node] is some(link)
          and trail.has(link)
          and (not is_on_loop(file, node) or is_on_loop(file, parent))
      }
    }

    proof loop_goes_on(file, incoming, parent)
    climbed_from[parent] = start
    link = incoming[parent] else return
    parent = parent_of_link(link) else return
    spec trail = [Int(link)] + trail
  }

  if climbed_from[parent] == start {
    link = incoming[parent] else panic("the climb has been past this parent")
    prove trail.find(link) is some(at) and is_loop(file, trail[..at + 1])
    fail Fault { at: file.link_offset(link), problem: :loops_back(file.target(link)) }
  }
}

// The rest is for the claims.

// `incoming` has each of the file's first `count` links, under the node that it leads to.
spec fn lists_links(file: ModelFile, incoming: [u32?], count: Int) -> Bool {
  incoming.size == file.node_count()
    and 0 <= count <= file.link_count()
    and (every link in 0..count {
      file.node_at(file.target(link)) is some(node)
        and incoming[node] is some(listed)
        and listed == link
    })
    and every node, entry in incoming {
      if entry is some(link) { link < count and file.target(link) == file.node_offset(node) }
    }
}

spec fn is_on_loop(file: ModelFile, parent: Int) -> Bool {
  any links: [Int] {
    is_loop(file, links) and any link in links { holder(link) == parent }
  }
}

// With no node shared, the only way into a loop's parent is from another of them.
proof fn loop_goes_on(file: ModelFile, incoming: [u32?], parent: Int) {
  require lists_links(file, incoming, file.link_count()) and 0 <= parent < file.parent_count
  claim if is_on_loop(file, parent) {
    incoming[parent] is some(link) and link >= 1 and is_on_loop(file, holder(link))
  }
}
