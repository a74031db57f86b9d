// Proposes merges. Pages are placed from the best address to the worst, and each joins a document
// that's already there or starts its own.
import graph { Graph }
import ./chains
import ./claims { Verdict }
import ./grouping { Grouping, groups_alike }
import ./indexing { is_post_without_claim, may_stand_in, stand_ins }
import ./overlaps { Overlaps }
import ./page { Page, PageId }
import ./preference { Preference }
import ./rulings { Standing }
import ./sameness
import ./standings { challengers, may_gain_address }
import ./titles { have_different_headlines }

// How a page came to be in its document.
pub type Placement = alone | by_claim(PageId) | copy_of(PageId)

// Why a document's address moved, once its pages were placed.
pub type Cause =
  | list  // The page that had it only lists the post.
  | ruling
  | noindex  // The page that had it says noindex.

// A page's part in the last move that it was in.
pub type Move = took_from(PageId, Cause) | gave_way_to(PageId)

pub type Decision {
  pub readonly grouping: Grouping,
  pub readonly verdicts: List<Verdict>,
  pub readonly preference: Preference,
  pub readonly moves: List<Move?>,
  placements: List<Placement?>,
}

pub fn decide(take pages: List<Page>, overlaps: Overlaps) -> Decision {
  claim identical(result.grouping.pages, old pages)
  claim every id in 0..result.grouping.pages.size { not result.has_lost_to_list(id) }

  ids = List.filled_by(pages.size, id => id)
  verdicts = claims.weigh(pages)
  claimants = chains.graph_of(verdicts.map(verdict => verdict.target())).reversed()
  var decision = Decision {
    preference: Preference.among(pages, verdicts),
    verdicts,
    moves: List.filled(pages.size, none),
    placements: List.filled(pages.size, none),
    grouping: Grouping(pages),
  }

  order = decision.preference.best_first(ids)
  for id in order {
    if decision.is_placed(id) { continue }
    decision.place_by_text(id, overlaps)
    decision.gather_claimants(id, claimants)
  }

  leaders = decision.leaders()
  for at, chosen in leaders {
    invariant every id, leader in decision.grouping.chosen {
      leaders[at..].has(leader) or not decision.has_lost_to_list(id)
    }

    decision.restore_post(chosen)
  }

  decision
}

// It's a post that's an alias of a list, and has no believed claim on any page of their document.
spec fn Decision.has_lost_to_list(self, id: PageId) -> Bool {
  (some(page), some(chosen)) = (@grouping.pages.get(id), @grouping.chosen.get(id)) else return false
  may_gain_address(page)
    and @grouping.pages[chosen].only_lists_post
    and not (@verdicts.get(id)?.target() is some(target) and @grouping.chosen.get(target) == chosen)
}

fn Decision.leaders(self) -> List<PageId> {
  claim every leader in @grouping.chosen { result.has(leader) }

  ids = List.filled_by(@grouping.pages.size, id => id)
  prove every leader in @grouping.chosen { ids[leader] == leader }
  ids.filter(id => @grouping.is_chosen(id))
}

// A post that has a claim is placed late, and a list that shows it may be there first. The list
// keeps the address only if a post's claims lead to it, and no post's claim was turned away.
fn Decision.restore_post(edit self, chosen: PageId) {
  claim identical(@grouping.pages, old @grouping.pages)
  claim every id, leader in old @grouping.chosen {
    if leader == chosen {
      not @has_lost_to_list(id)
    } else {
      @grouping.chosen.get(id) == leader
        and @has_lost_to_list(id) == (old self).has_lost_to_list(id)
    }
  }

  pages = @grouping.pages
  if not pages[chosen].only_lists_post { return }
  document = Set.of(@grouping.members[chosen])
  posts = @grouping.members[chosen].filter(id => pages[id].is_post())
  is_named = posts.any(id => claims.follow(@verdicts, document, id).has(chosen))
  rivals = posts.filter(id => not (is_named and @has_claim_within(id, chosen)))
  @move_address(chosen, rivals, :list)
}

fn Decision.has_claim_within(self, id: PageId, chosen: PageId) -> Bool {
  @verdicts[id].target() is some(target) and @grouping.chosen[target] == chosen
}

// Gives each document's address to its page with the best standing.
pub fn Decision.overrule(edit self, standings: [Standing]) {
  require standings.size == @grouping.pages.size
  claim identical(@grouping.pages, old @grouping.pages)
  claim groups_alike(@grouping.chosen, old @grouping.chosen)

  // No notice or list gains an address, and nor does a page whose standing is no better.
  claim every id, chosen in @grouping.chosen {
    chosen == (old @grouping.chosen)[id]
      or (may_gain_address(@grouping.pages[chosen])
        and Int(standings[chosen]) < Int(standings[(old @grouping.chosen)[id]]))
  }

  leaders = @leaders()
  for chosen in leaders {
    rivals = challengers(@grouping.pages, standings, chosen, @grouping.members[chosen])
    @move_address(chosen, rivals, :ruling)
  }
}

// Passes the address of each page that says noindex to its best copy that doesn't.
pub fn Decision.prefer_indexable(edit self, standings: [Standing]) {
  require standings.size == @grouping.pages.size
  claim identical(@grouping.pages, old @grouping.pages)
  claim groups_alike(@grouping.chosen, old @grouping.chosen)
  claim if @grouping.pages.all(page => not page.declared.says_noindex) { identical(self, old self) }

  claim every id, chosen in @grouping.chosen {
    chosen == (old @grouping.chosen)[id]
      or may_stand_in(@grouping.pages, standings, chosen, (old @grouping.chosen)[id])
  }

  // No document is left under noindex while a copy could stand in, unless that's a list.
  claim every id, chosen in @grouping.chosen {
    @grouping.pages[id].only_lists_post or not may_stand_in(@grouping.pages, standings, id, chosen)
  }

  // A post with no believed claim is never put under a list.
  claim every id, chosen in @grouping.chosen {
    if is_post_without_claim(@grouping.pages, @verdicts, id) {
      chosen == (old @grouping.chosen)[id] or not @grouping.pages[chosen].only_lists_post
    }
  }

  leaders = @leaders()
  for at, chosen in leaders {
    invariant every id, leader in @grouping.chosen {
      leaders[at..].has(leader)
        or @grouping.pages[id].only_lists_post
        or not may_stand_in(@grouping.pages, standings, id, leader)
    }

    rivals = stand_ins(@grouping.pages, @verdicts, standings, chosen, @grouping.members[chosen])
    @move_address(chosen, rivals, :noindex)
  }
}

// Gives a chosen page's address to the best of the rivals, if there are any. They're its aliases.
fn Decision.move_address(edit self, chosen: PageId, rivals: [PageId], cause: Cause) {
  proved require every id in rivals { @grouping.chosen.get(id) == chosen }
  claim identical(@grouping.pages, old @grouping.pages) and identical(@verdicts, old @verdicts)
  claim groups_alike(@grouping.chosen, old @grouping.chosen)
  claim if rivals.is_empty() { identical(self, old self) }
  claim every id, leader in old @grouping.chosen {
    if leader == chosen and not rivals.is_empty() {
      rivals.has(@grouping.chosen[id])
    } else {
      @grouping.chosen[id] == leader
    }
  }

  winner = @preference.best_first(rivals).first() else return
  @grouping.promote(winner)
  @moves[winner] = :took_from(chosen, cause)
  @moves[chosen] = :gave_way_to(winner)
}

pub fn Decision.placement(self, id: PageId) -> Placement {
  @placements[id] else panic("`decide` places every page")
}

fn Decision.is_placed(self, id: PageId) -> Bool { @placements[id] is not none }

// Brings in the pages that name this one, and those that name them. A page that one of the
// document's others objects to waits for its own turn.
fn Decision.gather_claimants(edit self, id: PageId, claimants: Graph) {
  var named = Deque<PageId>()
  named.push_back(id)
  while named.pop_front() is some(target) {
    for claimant in claimants.successors(target) {
      if not @is_placed(claimant) and @grouping.join(claimant, target) {
        @placements[claimant] = :by_claim(target)
        named.push_back(claimant)
      }
    }
  }
}

fn Decision.place_by_text(edit self, id: PageId, overlaps: Overlaps) {
  originals = @find_originals(id, overlaps)
  for original in originals {
    if @grouping.join(id, original) {
      @placements[id] = :copy_of(original)
      return
    }
  }

  @placements[id] = :alone
}

// Returns a page from each document so far that this page is a copy of, with the closest first.
fn Decision.find_originals(self, id: PageId, overlaps: Overlaps) -> List<PageId> {
  pages = @grouping.pages
  candidates = overlaps.candidates(id, sameness.copy_percent).filter(other => @is_placed(other))
  documents = Set.of(candidates.map(other => @grouping.chosen[other]))

  var originals = List<PageId>()
  for chosen in @preference.best_first(documents.keys()) {
    if @has_rival_headline(chosen, id) { continue }
    original = @grouping.members[chosen].first_where(member => {
      sameness.difference(pages, id, member, is_claimed: false) is none
    })

    originals.push(original else continue)
  }

  originals.sorted_by(original => -pages[id].likeness(pages[original]))
}

// Without this, a page that has no headline would gather every form letter that it resembles. A
// member that claimed its place may have been retitled, so it has no say.
fn Decision.has_rival_headline(self, chosen: PageId, id: PageId) -> Bool {
  pages = @grouping.pages
  @grouping.members[chosen].any(member => {
    @placement(member) is not :by_claim(_)
      and have_different_headlines(pages[member].content, pages[id].content)
  })
}
