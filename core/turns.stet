// Decides which of a rule's matches come first, when its cap has no room for them all.
//
// The classes stand in a line, which all the rules of a run share. Each rule goes down the line
// from newer classes to older ones, and then starts again from the top. New classes join at the
// top, and two that are merged keep the lower place, so nothing can stop a rule from coming to each
// class.
import bitset { BitSet }
import ./matching { Query, Search }
import ./pool { Pool, nothing }

// What became of a match that was offered to a round.
pub type Verdict = taken | passed_over | no_room

pub type Turns {
  // Oldest first. It's empty until a cap is reached.
  line: List<Place> = [],
  next_ticket: Int = 0,

  // The pool's classes from this number on have yet to join the line.
  first_new_class: Size = 0,

  // There's one for each rule.
  bookmarks: List<Bookmark>,
}

// A class's number changes with merges and collections, but its ticket doesn't.
type Place { ticket: Int, class: u32 }

// The rule's next round starts below this ticket, which is where its cap last ran out.
type Bookmark { ticket: Int = 0 }

pub fn Turns.new(rule_count: Size) -> Turns {
  Turns { bookmarks: List.filled(rule_count, Bookmark {}) }
}

// Offers a rule's matches in turn, until there's no room for one.
pub fn Turns.offer<E>(edit self, rule: Size, query: Query, judge: fn([u32]) -> Verdict fails E) {
  @catch_up(query.index.pool)
  edit bookmark = @bookmarks[rule]
  start = @line.partition_point(place => place.ticket < bookmark.ticket)
  var search = Search.new(query)
  for step in 0..@line.size {
    place = @line[(start - 1 - step).floor_mod(@line.size)]
    search.start(place.class)
    while search.advance() {
      match judge(search.classes) {
        :taken => bookmark.ticket = place.ticket
        :passed_over => {}
        :no_room => return
      }
    }
  }
}

// Carries the turns over a collection, given the new number of each old class.
pub fn Turns.follow(edit self, new_classes: [u32]) {
  if @line.is_empty() { return }
  @line_up(new_classes.size, class => new_classes[class])
  @first_new_class = @line.size
}

// Takes in what has been added and merged, unless another rule has just done so.
fn Turns.catch_up(edit self, pool: Pool) {
  if @first_new_class == pool.class_count() and @line.size == pool.leader_count { return }
  @line_up(pool.class_count(), class => pool.leader(class))
  @first_new_class = pool.class_count()
}

// Gives each class one place, under its present number, or none if that's `nothing`.
fn Turns.line_up(edit self, class_count: Size, present: fn(u32) -> u32) {
  for class in @first_new_class..class_count {
    @line.push(Place { ticket: @next_ticket, class: u32(class) })
    @next_ticket += 1
  }

  for edit place in @line { place.class = present(place.class) }

  var placed = BitSet.new()
  @line.retain(place => place.class != nothing and placed.add(place.class))
}
