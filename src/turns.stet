// Turns a loop that has no way out to another top, where that saves books from losing routes.
part turns_lemmas

import ./books { Book }
import ./harms { Gauge, Harm, Loss }
import ./thesaurus { Subject, Thesaurus, within_both, within_by_link }
import ./trees { Tree }

// The loop's `top` goes under `parent`, and the loop is cut above `new_top` instead.
data Turn { top: Subject, parent: Subject, new_top: Subject }

spec fn Turn.goes_round(self, thesaurus: Thesaurus, tree: Tree) -> Bool {
  thesaurus.has_link(@top, @parent)
    and tree.is_within(@parent, @new_top)
    and @new_top != @top
    and not thesaurus.placed_under_parent.has(@new_top)
}

// Returns whether any loop was turned. No turn changes which subjects are folded, or into what.
pub fn turn_loops(thesaurus: Thesaurus, books: [Book], edit tree: Tree) -> Bool {
  proved require tree.is_faithful_to(thesaurus)
  claim tree.is_faithful_to(thesaurus) and tree.max_depth == old tree.max_depth

  survivors = copy tree.survivors
  var gauge = Gauge(survivors), has_turned = false
  for top, affected in books_by_loop_top(thesaurus, books, tree) {
    for turn in better_turns(thesaurus, tree, top, books, affected, edit gauge) {
      tree = turn.applied_to(thesaurus, tree) else continue
      has_turned = true
      break
    }
  }

  has_turned
}

fn books_by_loop_top(thesaurus: Thesaurus, books: [Book], tree: Tree) -> Map<Subject, List<u32>> {
  var by_top = Map<Subject, List<u32>>()
  for at, book in books {
    for route in book.routes {
      if tree.parents[route] is none and not thesaurus.broader[route].is_empty() {
        by_top.get_or_insert(route, []).push(u32(at))
      }
    }
  }

  by_top
}

// Returns the turns that would lessen the books' loss, best first.
fn better_turns(
  thesaurus: Thesaurus,
  tree: Tree,
  top: Subject,
  books: [Book],
  affected: [u32],
  edit gauge: Gauge,
) -> List<Turn> {
  claim every turn in result { turn.top == top and turn.goes_round(thesaurus, tree) }

  loss_now = total_loss(books, affected, edit gauge, it => tree.surviving_parent(it))
  if loss_now.books == 0 { return [] }

  turns = turns_of(thesaurus, tree, top)
  losses =
    turns.map(turn => total_loss(books, affected, edit gauge, it => turn.parent_of(tree, it)))
  better = List.filled_by(turns.size, at => at).filter(at => losses[at] < loss_now)
  better.sorted_by(at => losses[at]).map(at => turns[at])
}

// The top's old parents are all below it. Any unplaced subject on the way up from one can take
// over.
fn turns_of(thesaurus: Thesaurus, tree: Tree, top: Subject) -> List<Turn> {
  claim every turn in result { turn.top == top and turn.goes_round(thesaurus, tree) }

  var turns = List<Turn>()
  for parent in thesaurus.broader[top] {
    if not tree.survives(parent) { continue }
    for new_top in tree.path_from(parent) {
      if new_top == top or thesaurus.placed_under_parent.has(new_top) { continue }
      turns.push(Turn { top, parent, new_top })
    }
  }

  turns
}

fn total_loss(
  books: [Book],
  affected: [u32],
  edit gauge: Gauge,
  parent_of: fn(Subject) -> Subject?,
) -> Loss {
  var harm = Harm {}
  for at in affected { harm.add(gauge.harm(books[at], parent_of)) }
  harm.loss
}

fn Turn.parent_of(self, tree: Tree, subject: Subject) -> Subject? {
  if subject == @new_top { return none }
  if subject == @top { @parent } else { tree.surviving_parent(subject) }
}

// Returns none if the turned tree would fold differently, or ought to.
fn Turn.applied_to(self, thesaurus: Thesaurus, tree: Tree) -> Tree? {
  require tree.parents[@top] is none
  proved require tree.is_faithful_to(thesaurus), @goes_round(thesaurus, tree)
  claim if result is some(turned) {
    turned.is_faithful_to(thesaurus) and turned.max_depth == tree.max_depth
  }

  var parents = copy tree.parents
  parents[@top] = @parent
  parents[@new_top] = none
  turned = Tree.of(parents, tree.max_depth) else panic("a turn cuts the loop that it closes")
  if turned.survivors != tree.survivors { return none }

  levels = thesaurus.levels_from([@new_top], Int.max_value())
  within_reach = levels.first_items(tree.max_depth)
  if within_reach.any(level => level.any(it => not turned.survives(it))) { return none }

  proof tops_stay_forced(thesaurus, tree, self, turned)
  prove every subject: Subject {
    if thesaurus.leads_down(@new_top, subject, tree.max_depth - 1) { turned.survives(subject) }
  } by {
    way_is_in_levels(thesaurus, @new_top, levels, subject, tree.max_depth - 1)
  }

  turned
}
