// Decides which of a rule's matches come first, when its cap has no room for them all.
//
// The classes stand in a line, which all the rules of a run share. Each rule goes down the line
// from newer classes to older ones, and then starts again from the top. New classes join at the
// top, and two that are merged keep the lower place, so nothing can stop a rule from coming to each
// class.
//
// In a class, a rule sweeps through the matches in order, and each turn goes on from where the last
// one stopped. A sweep leaves out the nodes that are newer than it is, so it has to end, and the
// next one takes them in.
import bitset { BitSet }
import ./matching { Query, Search }
import ./pool { Pool, nothing }

// What became of a match that was offered to a round.
pub type Verdict = taken | passed_over | no_room

pub type Turns {
  // Oldest first. It's empty until a cap is reached.
  line: List<Place> = [],
  next_ticket: Int = 0,

  // The pool's classes from this number on have yet to join the line.
  first_new_class: Size = 0,

  // There's one for each rule.
  bookmarks: List<Bookmark>,
}

// A class's number changes with merges and collections, but its ticket doesn't.
type Place { ticket: Int, class: u32 }

type Bookmark {
  // The class that had the rule's last turn. The next round starts below it.
  ticket: Int = 0,

  // The sweeps that the cap has cut short, by their classes' tickets. A round adds at most one.
  sweeps: Map<Int, Sweep> = Map(),
}

// It has still to go through the matches from these nodes on, among the nodes before the horizon.
type Sweep { first_nodes: List<u32>, horizon: u32 }

fn Sweep.covers(self, nodes: List<u32>) -> Bool {
  nodes >= @first_nodes and nodes.all(node => node < @horizon)
}

// A collection keeps the nodes in order. If it removed one that the sweep had stopped at, the sweep
// goes on from the first match of the next.
fn Sweep.follow(edit self, kept: [Size]) {
  @horizon = u32(kept.partition_point(node => node < @horizon))
  var followed = List<u32>()
  for was in @first_nodes {
    now = kept.partition_point(node => node < was)
    followed.push(u32(now))
    if kept.get(now) != Int(was) { break }
  }

  @first_nodes = followed
}

pub fn Turns.new(rule_count: Size) -> Turns {
  Turns { bookmarks: List.filled(rule_count, Bookmark {}) }
}

// Offers a rule's matches in turn, until there's no room for one. None is offered twice.
pub fn Turns.offer<E>(edit self, rule: Size, query: Query, judge: fn([u32]) -> Verdict fails E) {
  proved require query.index.pool.is_valid()

  @catch_up(query.index.pool)
  edit bookmark = @bookmarks[rule]
  start = @line.partition_point(place => place.ticket < bookmark.ticket)
  var search = Search.new(query)
  for step in 0..@line.size {
    Place { ticket, class } = @line[(start - 1 - step).floor_mod(@line.size)]
    unfinished = bookmark.sweeps.swap_remove(ticket)
    if unfinished is some(Sweep { first_nodes, horizon }) {
      var rest = Search.new(Query { ..query, horizon })
      rest.start(class, first_nodes)
      if not bookmark.sweep(ticket, edit rest, horizon, except: none, judge) { return }
    }

    search.start(class)
    horizon = u32(query.index.pool.nodes.size)
    if not bookmark.sweep(ticket, edit search, horizon, except: unfinished, judge) { return }
  }
}

// Offers the rest of a class's matches. If there's no room for one, it saves the sweep and returns
// false.
fn Bookmark.sweep<E>(
  edit self,
  ticket: Int,
  edit search: Search,
  horizon: u32,
  except: Sweep?,
  judge: fn([u32]) -> Verdict fails E,
) -> Bool {
  while search.advance() {
    if except is some(offered) and offered.covers(search.nodes) { continue }
    match judge(search.classes) {
      :taken => @ticket = ticket
      :passed_over => {}
      :no_room => {
        @sweeps[ticket] = Sweep { first_nodes: search.nodes, horizon }
        return false
      }
    }
  }

  true
}

// Carries the turns over a collection, given each old class's new number and the nodes that it
// kept.
pub fn Turns.follow(edit self, new_classes: [u32], kept: [Size]) {
  if @line.is_empty() { return }
  @line_up(new_classes.size, class => new_classes[class])
  @first_new_class = @line.size
  for edit bookmark in @bookmarks {
    for _, edit sweep in bookmark.sweeps { sweep.follow(kept) }
  }
}

// Takes in what has been added and merged, unless another rule has just done so.
fn Turns.catch_up(edit self, pool: Pool) {
  proved require pool.is_valid()

  if @first_new_class == pool.classes_made() and @line.size == pool.leader_count { return }
  @line_up(pool.classes_made(), class => pool.leader(class))
  @first_new_class = pool.classes_made()
}

// Gives each class one place, under its present number, or none if that's `nothing`.
fn Turns.line_up(edit self, classes_made: Size, present: fn(u32) -> u32) {
  for class in @first_new_class..classes_made {
    @line.push(Place { ticket: @next_ticket, class: u32(class) })
    @next_ticket += 1
  }

  for edit place in @line { place.class = present(place.class) }

  var placed = BitSet.new()
  @line.retain(place => place.class != nothing and placed.add(place.class))

  // A merged class goes on with the older one's sweep. With the newer one's, merges could keep
  // carrying it past the same match.
  for edit bookmark in @bookmarks {
    bookmark.sweeps.retain((ticket, _) => {
      @line.get(@line.partition_point(place => place.ticket < ticket))?.ticket == ticket
    })
  }
}
